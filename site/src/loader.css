.loader { width: min(34rem, 100vw - 1.5rem); max-width: none; overflow-wrap: anywhere; }
h2, p { margin: 0; }

.chooser { display: grid; gap: 0.25rem; padding: 0.75rem; border: 1px dashed var(--border); border-radius: 0.5rem; }
.chooser .row { margin-top: 0.25rem; }

.matching { display: flex; align-items: center; gap: 0.6rem; }
.spinner { flex: none; }
