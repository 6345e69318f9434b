h2, p { margin: 0; }
input { width: 100%; }
.outcome b { display: block; font: 700 2.25rem / 1.1 var(--font-heading); }

/* The charts follow the sliders, so they stay in plain view. */
dialog::backdrop { background: rgb(0 0 0 / 8%); }
