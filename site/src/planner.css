#planner { outline: none; }
.advice { font-size: 1rem; }
.picked { padding: 0.25rem 0.5rem; border-radius: 0.4rem; background: var(--selected); font-weight: 600; }

.saved { display: grid; grid-template-columns: minmax(7rem, 1fr) 3rem; align-items: center; color: var(--foreground); text-align: end; }
.gauge i { display: block; height: 0.65rem; border-radius: 2px; background: #2f9470; transition: width var(--glide); }

.part {
  display: block;
  min-width: 4.5rem;
  margin: -0.25rem -0.5rem;
  padding: 0.4rem 0.5rem;
  border-radius: 3px;
  color: var(--foreground);
  transition: background-color var(--glide);
}

#coverage { margin: 0; }
.progress { display: grid; gap: 0.4rem; }
.progress button { min-width: 12.5rem; justify-content: start; }
