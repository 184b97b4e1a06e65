.gap { padding-left: 0.8rem; border-left: 3px solid var(--different); font-size: 0.85rem; }

p { color: var(--muted-foreground); }
ol { display: flex; flex-wrap: wrap; gap: 0.1rem 1.2rem; margin: 0.2rem 0 0; padding: 0; list-style: none; }
li { margin: 0; }
b { font-variant-numeric: tabular-nums; }
