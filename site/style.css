@import "stet/look";

@palette { color: #27457a; gray: warm }

/* What several views share is here. The rest is beside each view, in src/. */
:root {
  --font-heading: "Iowan Old Style", "Palatino Linotype", Palatino, "Liberation Serif", serif;
  --paper: light-dark(#f5f2ea, #121110);
  --unchanged: light-dark(#a3ad9f, #66705f);
  --repeated: light-dark(#2f7396, #5aa3c8);
  --similar: light-dark(#e3a62b, #e0ad45);
  --new: light-dark(#cf4428, #e5634a);
  --review: light-dark(#6a2fa8, #d3b0ff);
  --removed: light-dark(#fde1dc, #4a211c);
  --added: light-dark(#c9efd2, #1d4a2c);
  --glide: 300ms ease;
}

@media (prefers-reduced-motion) {
  :root { --glide: 0s; }
}

html { scroll-padding-top: 3.5rem; }
html, body { background: var(--paper); }

.panel {
  min-width: 0;
  padding: 1.1rem 1.25rem;
  border: 1px solid var(--border);
  border-radius: 0.75rem;
  background: var(--card);
}
.panel tr { --row-background: var(--card); }
.panel th { background: var(--card); }
.panel h2 { font-size: 1.25rem; }
.panel :is(h2, h3, p) { margin: 0; }

/* Anything that stands for a class of sentence takes its color from --class. */
.is-unchanged { --class: var(--unchanged); }
.is-repeated { --class: var(--repeated); }
.is-similar { --class: var(--similar); }
.is-new { --class: var(--new); }

.swatch { display: inline-block; flex: none; width: 0.7rem; height: 0.7rem; border-radius: 2px; background: var(--class); }

.panel > header { display: flex; flex-wrap: wrap; align-items: baseline; justify-content: space-between; gap: 0.5rem 1rem; }
.hint { color: var(--muted-foreground); font-size: 0.8rem; }
.for-review { color: var(--review); }

/* A question may have a long name in it, or a line for each manual. */
dialog.confirm { overflow-wrap: anywhere; }
dialog.confirm p { max-height: 50dvh; overflow-y: auto; white-space: pre-line; }

/* So may a table's heading or a tab. With many manuals, the buttons stay in view as the rest scrolls. */
#planner th, .inspector [role="tab"] { height: auto; max-width: 100%; overflow-wrap: anywhere; white-space: normal; }
.inspector [role="tablist"] { flex-wrap: wrap; }

@media (width >= 40rem) {
  #planner tr > :last-child { position: sticky; inset-inline-end: 0; background: var(--card); }
}

/* In their usual corner, they'd cover the buttons that they're about. */
.toasts { --toasts-inset: 3.5rem auto auto 1rem; }
.toast { overflow-wrap: anywhere; }
