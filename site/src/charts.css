.charts { display: grid; grid-template-columns: repeat(auto-fit, minmax(min(100%, 15rem), 1fr)); gap: 1rem; }
section { display: flex; flex-direction: column; gap: 0.5rem; }
.bars { display: grid; flex: 1; gap: 1px; margin: 0 -0.5rem; }

.bar {
  display: grid;
  grid-template-columns: 1fr auto;
  align-content: center;
  gap: 0.1rem 0.5rem;
  padding: 0.2rem 0.5rem 0.35rem;
  border-radius: 0.4rem;
  text-align: start;
  white-space: normal;
  overflow-wrap: anywhere;
}
button.bar:hover { background: var(--muted); }
button.bar[aria-pressed="true"] { background: var(--selected); font-weight: 600; }

.finished { min-height: 2.55rem; color: var(--muted-foreground); }
.name { display: flex; align-items: center; gap: 0.25rem; }
.figure, .success { white-space: nowrap; }
.figure { color: var(--muted-foreground); font-weight: 400; font-variant-numeric: tabular-nums; }
.figure b { color: var(--foreground); }

.track {
  display: flex;
  grid-column: 1 / -1;
  height: 0.65rem;
  overflow: hidden;
  border-radius: 2px;
  background: var(--accent);
}
.track, .track i { transition: width var(--glide), opacity var(--glide); }
.track i { background: var(--class); }

.left-out .track { opacity: 0.3; }
.left-out :is(.name, b) { color: var(--muted-foreground); font-weight: 400; }
