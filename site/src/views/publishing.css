.bulletin { width: min(38rem, 100vw - 1.5rem); max-width: none; border-top: 0.4rem solid var(--primary); }

h2 { margin-bottom: 0.9rem; font-size: 1.8rem; outline: none; }
h3 { display: flex; flex-wrap: wrap; align-items: center; gap: 0 0.6rem; font-size: 1rem; }

/* A long list scrolls by itself, between the headline and the button. Below them is room for a toast. */
.bulletin { display: flex; flex-direction: column; max-height: max(100dvh - 8rem, min(100dvh - 1.5rem, 30rem)); }
.entries { display: grid; gap: 1rem; margin-bottom: 0; overflow-y: auto; }
.entries:empty { display: none; }

.entry { display: grid; gap: 0.3rem; }
.points { margin-inline-start: auto; font-variant-numeric: tabular-nums; }
