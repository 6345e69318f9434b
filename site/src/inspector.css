/* It hangs from the top, so that its tabs stay put when its height changes. */
.inspector { width: min(56rem, 100vw - 1.5rem); max-width: none; margin: 8vh auto auto; max-height: 88vh; }
header, .findings { overflow-wrap: anywhere; }
header { display: flex; align-items: center; justify-content: space-between; gap: 1rem; }
h2, p, figure { margin: 0; }

.translation, .previous { white-space: pre-wrap; }
.findings { display: grid; gap: 1.1rem; }
.findings p { font-size: 1rem; }
figcaption { margin-bottom: 0.3rem; color: var(--muted-foreground); font-size: 0.8rem; }
figcaption b { color: var(--foreground); }

.squares { display: flex; flex-wrap: wrap; gap: 0.7rem 0; font-size: 1.05rem; }
.pair { display: grid; }
.pair span {
  display: grid;
  place-items: center;
  width: 1.75rem;
  height: 1.75rem;
  margin: 0 -1px -1px 0;
  border: 1px solid light-dark(#e6cdb8, #4b4038);
}
.before { color: var(--muted-foreground); }
.edited .before { background: var(--removed); color: var(--destructive); font-weight: 700; }
.edited .after { background: var(--added); font-weight: 700; }
.edited .gap { background: repeating-linear-gradient(135deg, var(--accent) 0 1px, transparent 1px 4px); }

.review { padding: 0.6rem 0.8rem; border-radius: 0.5rem; background: color-mix(in srgb, var(--review) 11%, transparent); }
