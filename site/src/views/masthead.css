.masthead { display: flex; flex-wrap: wrap; align-items: center; gap: 0.2rem 1rem; padding: 0.8rem 0 0.4rem; }

hgroup { flex: 1 1 28rem; }
h1 { font-size: 2rem; line-height: 1.15; outline: none; scroll-margin-top: 5rem; }
em { color: var(--primary-text); }
p { color: var(--muted-foreground); }

.buttons { display: flex; flex-wrap: wrap; margin-inline: -0.7rem; }

@media (max-width: 40rem) {
  h1 { font-size: 1.6rem; }
  .buttons { margin-inline: -0.5rem 0; }
}
