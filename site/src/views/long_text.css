.pieces {
  display: block;
  /* A line that's cut in half shows that there's more. */
  max-height: 8.6lh;
  overflow: hidden auto;
  padding-inline: 0.4rem;
  border: 1px solid var(--border);
  border-radius: 0.4rem;
  white-space: pre-wrap;
  /* A heading's balanced lines are slow to find. */
  text-wrap: wrap;
}

/* Unlike a block, this adds no line break to what's copied. */
.piece { display: inline-block; width: 100%; vertical-align: top; }

/* Even in pieces, 2 MB can take too long, so the later ones wait until they're scrolled to. */
.piece:nth-child(n + 21) { content-visibility: auto; contain-intrinsic-height: auto 5lh; }
