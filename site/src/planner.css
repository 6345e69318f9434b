#planner { outline: none; }
.advice, .first, #coverage, .progress { overflow-wrap: anywhere; white-space: normal; }
.advice { font-size: 1rem; }
.first { display: inline-block; min-width: 7rem; }
.picked { padding: 0.25rem 0.5rem; border-radius: 0.4rem; background: var(--selected); font-weight: 600; }

.saved { display: grid; grid-template-columns: minmax(7rem, 1fr) 4.25rem; align-items: center; color: var(--foreground); text-align: end; }
.gauge i { display: block; height: 0.65rem; border-radius: 2px; background: #2f9470; transition: width var(--glide); }

.part {
  display: block;
  min-width: 3.4rem;
  margin: -0.25rem -0.5rem;
  padding: 0.4rem 0.5rem;
  border-radius: 3px;
  color: var(--foreground);
  transition: background-color var(--glide);
}

.working { opacity: 0.5; cursor: progress; }

#coverage { margin: 0; }
.progress { display: grid; gap: 0.4rem; }
.progress button { min-width: 12.5rem; max-width: 100%; height: auto; justify-content: start; text-align: start; white-space: normal; }
