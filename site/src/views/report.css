.summary { display: grid; grid-template-columns: 2fr 3fr; gap: 1rem 2.5rem; align-items: center; }

.total { color: var(--primary-text); font: 700 4.2rem / 1 var(--font-heading); font-variant-numeric: lining-nums; }
.total.long { font-size: 3rem; }
.spread { font-size: 1.05rem; }

dl { display: block; margin: 0; }
dl div { display: flex; justify-content: space-between; padding: 0.45rem 0; border-top: 1px solid var(--border); }
dd { margin: 0; font-weight: 700; font-variant-numeric: tabular-nums; }

@media (max-width: 50rem) {
  .summary { grid-template-columns: minmax(0, 1fr); }
}
