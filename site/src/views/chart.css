.chart { margin: 0; }
.chart:not(.large) { max-width: 26rem; }

svg { display: block; width: 100%; height: auto; overflow: visible; }

line { stroke: var(--border); }
line.base { stroke: var(--muted-foreground); }

text { fill: var(--muted-foreground); font-size: 11px; }
.tick { text-anchor: end; dominant-baseline: middle; }
.month { text-anchor: middle; }

.range { fill: var(--primary-text); opacity: 0.18; }
.yours { fill: none; stroke: var(--primary-text); stroke-width: 2.5; stroke-linejoin: round; }
.reviewers { fill: none; stroke: var(--foreground); stroke-width: 1.5; stroke-dasharray: 5 4; }

circle { fill: var(--primary-text); stroke: var(--primary-text); stroke-width: 2; }
circle.open { fill: var(--card); }

figcaption { display: flex; flex-wrap: wrap; gap: 0 0.9rem; margin-top: 0.3rem; font-size: 0.78rem; }

figcaption span::before {
  content: "";
  display: inline-block;
  width: 0.9rem;
  margin-right: 0.35rem;
  vertical-align: middle;
}

.key-yours::before { height: 3px; background: var(--primary-text); }
.key-range::before { height: 0.7rem; background: var(--primary-text); opacity: 0.2; }
.key-reviewers::before { border-top: 2px dashed var(--foreground); }

/* A large chart is scaled down on a phone, and its words would be too. */
@media (max-width: 40rem) {
  .large text { font-size: 15px; }
  .large.dated text { font-size: 18px; }
}
