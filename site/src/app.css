.dashboard {
  display: grid;
  grid-template-columns: minmax(0, 1fr);
  align-content: start;
  gap: 1rem;
  min-height: 100dvh;
  max-width: 84rem;
  margin: 0 auto;
  padding: 1.25rem clamp(0.75rem, 2.5vw, 2rem) 3rem;
}

.masthead { display: flex; flex-wrap: wrap; align-items: center; gap: 0.75rem; }
.masthead hgroup { flex: 1 1 16rem; overflow-wrap: anywhere; }
.masthead h1 { font-size: clamp(1.25rem, 4vw, 1.75rem); line-height: 1.1; }
.masthead p { margin: 0.15rem 0 0; }
.tools { --gap: 0.5rem; }

.seal {
  display: grid;
  place-items: center;
  width: 2.9rem;
  height: 2.9rem;
  border-radius: 50%;
  background: var(--new);
  color: white;
  font-size: 1.4rem;
}

.selection {
  position: sticky;
  top: 0;
  z-index: 10;
  display: flex;
  flex-wrap: wrap;
  align-items: center;
  gap: 0.35rem;
  min-height: 2.75rem;
  max-height: 30vh;
  overflow-y: auto;
  margin: -0.75rem 0;
  padding: 0.4rem 0.25rem;
  background: var(--paper);
  outline: none;
}
.selection .muted { flex: 1; }
.pick { border-radius: 1rem; background: var(--primary); color: var(--primary-foreground); }
.pick span { max-width: 13rem; overflow: hidden; text-overflow: ellipsis; white-space: nowrap; }
.running { margin-inline-start: auto; font-variant-numeric: tabular-nums; }
.running:has(.doing) { display: flex; align-items: center; gap: 0.4rem; }
.doing { max-width: 16rem; overflow: hidden; text-overflow: ellipsis; white-space: nowrap; }
