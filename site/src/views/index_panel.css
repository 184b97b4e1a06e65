.index { display: grid; gap: 0.6rem; }

.headline { display: flex; flex-wrap: wrap; align-items: baseline; gap: 0 0.7rem; }
.figure { font: 700 2.8rem / 1 var(--font-heading); font-variant-numeric: lining-nums tabular-nums; }

ul { margin: 0; padding: 0; list-style: none; }

li {
  display: flex;
  justify-content: space-between;
  align-items: center;
  gap: 0.5rem;
  margin: 0;
  padding: 0.35rem 0;
  border-top: 1px solid var(--border);
}

li b { flex: none; font-variant-numeric: tabular-nums; }

.cause { display: flex; flex-wrap: wrap; align-items: center; gap: 0 0.5rem; }
.total { font-weight: 700; }
.total:last-child { border-top: 2px solid var(--foreground); }

.standing { color: var(--muted-foreground); font-size: 0.85rem; }
