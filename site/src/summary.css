.summary { display: grid; grid-template-columns: minmax(15rem, 1fr) 2.15fr; gap: 1.5rem 3rem; }

.headline a { overflow-wrap: anywhere; }
.headline { display: flex; flex-direction: column; align-items: start; gap: 0.45rem; }
.total, .context { color: var(--muted-foreground); }
.total strong {
  display: block;
  color: var(--foreground);
  font: 700 4.25rem / 1 var(--font-heading);
  letter-spacing: -0.02em;
}
b { color: var(--foreground); }
.reviews { margin-top: auto; background: color-mix(in srgb, var(--review) 11%, transparent); }
.reviews[aria-pressed="true"] { background: var(--review); color: var(--card); }

figure { display: grid; gap: 0.25rem; margin: 0; }
.edge { color: var(--muted-foreground); font-size: 0.75rem; text-align: center; }
.funnel { width: 100%; height: 7.5rem; }
.funnel :is(path, rect) { fill: var(--class); transition: all var(--glide); }
.funnel path { opacity: 0.28; }

.legend { display: grid; grid-template-columns: repeat(4, 1fr); gap: 0.75rem; margin: 0 0 0.5rem; }
.legend div { display: block; }
.legend dt { display: flex; align-items: center; gap: 0.4rem; color: var(--foreground); font-weight: 600; }
.legend dd { margin: 0 0 0 1.1rem; font-variant-numeric: tabular-nums; }
.legend .muted { font-size: 0.8rem; }

@media (width < 56rem) {
  .summary { grid-template-columns: 1fr; }
}

@media (width < 38rem) {
  .legend { grid-template-columns: 1fr 1fr; }
}
