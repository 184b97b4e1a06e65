.lock { width: 0.75rem; height: 0.75rem; }

/* There can be two years of the analyst's own months, so they wrap. */
.dated { display: flex; flex-wrap: wrap; max-width: 100%; height: auto; }
.dated button { flex: none; gap: 0.2rem; width: 6.1rem; padding-inline: 0; }

@media (max-width: 40rem) {
  .months { width: 100%; }
  button { flex: 1; gap: 0.15rem; padding-inline: 0; }

  .dated { display: grid; grid-template-columns: repeat(auto-fit, minmax(4.9rem, 1fr)); }
  .dated button { gap: 0.2rem; width: auto; font-size: 0.8rem; }
}
