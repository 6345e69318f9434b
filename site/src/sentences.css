#sentences > header { align-items: center; }
.id { color: var(--muted-foreground); font-size: 0.8rem; font-weight: 400; }

.marked { display: block; width: 100%; text-align: start; color: var(--foreground); font-size: 0.95rem; white-space: pre-wrap; }
del, ins { padding: 0.1em 1px; border-radius: 2px; }
del { background: var(--removed); color: var(--destructive); }
ins { background: var(--added); color: var(--foreground); text-decoration-color: var(--success); text-underline-offset: 0.25em; }

.numbers {
  margin-inline-start: 0.25rem;
  padding: 0.1rem 0.45rem;
  border-radius: 1rem;
  background: color-mix(in srgb, var(--review) 11%, transparent);
  font-size: 0.75rem;
  white-space: nowrap;
}

.tile {
  position: relative;
  display: inline-block;
  width: 3.7rem;
  padding: 0.15rem 0;
  border-inline-start: 4px solid var(--class);
  border-radius: 3px;
  background: color-mix(in srgb, var(--class) 22%, transparent);
  color: var(--foreground);
  font-size: 0.78rem;
  text-align: center;
}
.tile:hover { background: color-mix(in srgb, var(--class) 45%, transparent); }

.flag {
  position: absolute;
  inset: -0.35rem -0.4rem auto auto;
  width: 0.95rem;
  border-radius: 50%;
  background: var(--review);
  color: var(--card);
  font-size: 0.68rem;
  font-weight: 700;
  line-height: 0.95rem;
}
