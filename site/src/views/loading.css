.refused { width: min(38rem, 100vw - 1.5rem); max-width: none; }

h2 { outline: none; }
ul { margin: 0.6rem 0; padding-inline-start: 1.2rem; }

/* A value that must stay is copied from here, with its spaces and line breaks. */
li { white-space: pre-wrap; }

.ignored { display: flex; justify-content: space-between; align-items: center; gap: 1rem; }
.ignored button { flex: none; }
