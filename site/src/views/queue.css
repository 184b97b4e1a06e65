/* A long queue scrolls, so that the case stays in sight. The padding is room for a button's ring. */
.queue {
  display: grid;
  grid-template-columns: repeat(3, 1fr);
  grid-auto-rows: max-content;
  gap: 0.6rem;
  max-height: 11rem;
  margin: -4px;
  padding: 4px;
  overflow-y: auto;
}

button {
  display: flex;
  align-items: center;
  justify-content: start;
  gap: 0.6rem;
  padding: 0.4rem 0.7rem;
  border: 1px solid var(--border);
  border-radius: 0.7rem;
  text-align: start;
  scroll-margin: 4px;
}

button:hover { background: var(--card); }

button[aria-current] {
  background: var(--card);
  border-color: var(--primary);
  box-shadow: 0 0 0 1px var(--primary);
}

.thumbnail { flex: none; width: 2.5rem; height: 2.5rem; }
.name { display: block; font-weight: 600; }

@media (max-width: 40rem) {
  .queue { gap: 0.3rem; }
  button { flex-direction: column; gap: 0.2rem; padding-inline: 0.2rem; text-align: center; }
  .name { font-size: 0.8rem; }
}
