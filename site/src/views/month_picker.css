.lock { width: 0.75rem; height: 0.75rem; }

@media (max-width: 40rem) {
  .months { width: 100%; }
  button { flex: 1; gap: 0.15rem; padding-inline: 0; }
}
