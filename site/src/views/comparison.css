.comparison { display: grid; grid-template-columns: 1fr 1fr; }

/* The two cards share their rows, so the facts stay side by side when one of them wraps. */
.offer { display: grid; grid-template-rows: subgrid; grid-row: span 7; min-width: 0; }

.shelf {
  position: relative;
  height: 11rem;
  background: var(--wall);
  border-bottom: 0.6rem solid var(--wood);
}

.offer:first-child .shelf { border-radius: 0.6rem 0 0 0.2rem; }
.offer:last-child .shelf { border-radius: 0 0.6rem 0.2rem 0; }

.eyebrow { position: absolute; top: 0.6rem; left: 0.8rem; }

.goods { position: absolute; bottom: -2px; left: 45%; width: auto; height: 86%; translate: -50%; }

/* Market stalls write their prices on fluorescent card. */
.price-tag {
  position: absolute;
  right: 8%;
  bottom: 0.9rem;
  padding: 0.15rem 0.6rem;
  background: #e9e2cf;
  color: #26201a;
  font-size: 1.3rem;
  font-weight: 800;
  box-shadow: 0 2px 4px #0004;
  rotate: -4deg;
}

.offer:last-child .price-tag { background: #e6ff3d; rotate: 4deg; }

h3 { margin: 0.7rem 0.8rem 0.3rem; font-size: 1rem; }
h3 span { font-weight: 400; }

dl { display: grid; grid-template: subgrid / 1fr; grid-row: span 5; gap: 0; margin: 0 0.8rem; font-size: 0.875rem; }

dl div {
  display: grid;
  grid-template-columns: 5.6rem 1fr;
  align-content: start;
  align-items: baseline;
  padding: 0.15rem 0;
  border-top: 1px solid var(--border);
}

dt { color: var(--muted-foreground); font-weight: 400; }
dd { margin: 0; }

mark { margin: 0 -0.25rem; padding: 0 0.25rem; background: var(--highlight); color: inherit; }

/* On a laptop, this keeps the verdicts in sight. */
@media (max-height: 55rem) {
  .shelf { height: 9rem; }
  dl div { padding: 0; }
}

@media (max-width: 40rem) {
  .shelf { height: 10rem; }
  .goods { height: 76%; }
  .price-tag { right: 4%; bottom: -0.7rem; font-size: 1rem; }
  h3, dl { margin-inline: 0.3rem; }
  h3 span { display: block; }
  dl div { grid-template-columns: 1fr; }
  dt { font-size: 0.75rem; }
}
