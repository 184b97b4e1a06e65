.help { width: min(38rem, 100vw - 1.5rem); max-width: none; }
.help > p { margin-top: 0.8rem; color: var(--foreground); }

h2 { outline: none; }

.methods { display: grid; grid-template-columns: auto 1fr; gap: 0.4rem 1rem; margin-top: 0.8rem; }
.wide-only { margin-top: 0.8rem; }
.methods dd { margin: 0; }
