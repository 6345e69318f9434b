#sentences > header { align-items: center; }
.id { color: var(--muted-foreground); font-size: 0.8rem; font-weight: 400; white-space: normal; overflow-wrap: anywhere; }

.changed-text { display: block; width: 100%; text-align: start; color: var(--foreground); font-size: 0.95rem; white-space: pre-wrap; overflow-wrap: anywhere; }
del, ins { padding: 0.1em 1px; border-radius: 2px; }
del { background: var(--removed); color: var(--destructive); }
ins { background: var(--added); color: var(--foreground); text-decoration-color: var(--success); text-underline-offset: 0.25em; }

.numbers {
  display: inline-block;
  margin-inline-start: 0.25rem;
  padding: 0.1rem 0.45rem;
  border-radius: 1rem;
  background: color-mix(in srgb, var(--review) 11%, transparent);
  font-size: 0.75rem;
}

.tiles { display: grid; grid-auto-columns: minmax(4.9rem, 5.75rem); grid-auto-flow: column; gap: 0.5rem; }

.tile {
  position: relative;
  display: flex;
  align-items: baseline;
  justify-content: start;
  gap: 0 0.35rem;
  padding: 0.15rem 0.35rem;
  border-inline-start: 4px solid var(--class);
  border-radius: 3px;
  background: color-mix(in srgb, var(--class) 22%, transparent);
  color: var(--foreground);
  font-size: 0.78rem;
}
.tile small { color: inherit; font-size: 0.62rem; font-weight: 700; text-transform: uppercase; }
.tile:hover { background: color-mix(in srgb, var(--class) 45%, transparent); }

/* A loaded language has a name of any length in place of a code. */
.tiles.named { grid-auto-flow: row; grid-template-columns: repeat(auto-fill, minmax(5.75rem, 1fr)); width: min(26rem, 34vw); }
.named .tile { flex-direction: column; justify-content: space-between; text-align: start; white-space: normal; overflow-wrap: anywhere; }
.named small { text-transform: none; }

.flag {
  position: absolute;
  inset: -0.35rem -0.4rem auto auto;
  width: 0.95rem;
  border-radius: 50%;
  background: var(--review);
  color: var(--card);
  font-size: 0.68rem;
  font-weight: 700;
  line-height: 0.95rem;
  text-align: center;
}

@media (width < 60rem) {
  .tiles { grid-auto-columns: minmax(3.1rem, 3.6rem); gap: 0.35rem; margin-block: 0.2rem; }
  .tile { flex-direction: column; }
}

@media (width < 40rem) {
  .tiles.named { width: calc(100vw - 5rem); }
}
