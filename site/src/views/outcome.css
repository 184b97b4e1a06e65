.outcome { display: flex; flex-wrap: wrap; align-items: center; gap: 0.5rem 1rem; }
.outcome > [role="status"] { flex: 1 1 22rem; }

.aside { font-size: 0.85rem; }
.donors { color: var(--muted-foreground); }

.buttons { display: flex; gap: 0.4rem; margin-inline-start: auto; }
