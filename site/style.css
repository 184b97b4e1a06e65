@import "stet/look";

/* Rosa mexicano. */
@palette { color: #d1116f; gray: warm }

:root {
  --font-heading: "Iowan Old Style", Charter, Georgia, "Liberation Serif", serif;
  --paper: light-dark(#faf5ea, #1a1715);
  --wall: light-dark(#f4ead6, #332c26);
  --wood: light-dark(#c08a52, #8a6238);
  --highlight: light-dark(#fdf0a0, #5a4c10);
  --comparable: light-dark(#1f5fbf, #8dbaff);
  --quantity: light-dark(#9a5500, #ffc163);
  --different: light-dark(#7a3bb8, #d0a6ff);
  --rise: light-dark(#b5321c, #ff9c85);
  --fall: light-dark(#0b6f66, #5fd6c6);
}

html { background: var(--paper); }
body { padding-top: 1.3rem; background: url(/papel-picado.svg) top / auto 1.4rem repeat-x; }

h1, h2, h3, p { margin: 0; }
h2 { font: 700 1.45rem var(--font-heading); }

.page { max-width: 78rem; margin: 0 auto; padding: 0 1.25rem 2rem; }

/* A name from a file can be of any length, and a notice can name 300 items. */
.page { overflow-wrap: anywhere; }
.toast { max-height: 40vh; overflow-y: auto; }

.page > .alert, dialog .alert { margin-bottom: 0.7rem; }

.toolbar {
  display: flex;
  flex-wrap: wrap;
  justify-content: space-between;
  align-items: center;
  gap: 0.5rem 1rem;
  margin-bottom: 0.7rem;
}

[role="tabpanel"] { margin: 0; padding: 0; }

.desk { display: grid; grid-template-columns: minmax(0, 1fr) 22rem; gap: 1.1rem; align-items: start; }
.cases { display: grid; gap: 0.7rem; }

/* Shared by several views. */

.sheet {
  --background: var(--card);
  padding: 1rem 1.2rem 1.2rem;
  background: var(--card);
  border: 1px solid var(--border);
  border-radius: 0.9rem;
}

.eyebrow {
  color: var(--muted-foreground);
  font: 700 0.72rem var(--font-sans);
  letter-spacing: 0.07em;
  text-transform: uppercase;
}

.verdict-comparable { --tone: var(--comparable); }
.verdict-quantity { --tone: var(--quantity); }
.verdict-different { --tone: var(--different); }

.rise { color: var(--rise); }
.fall { color: var(--fall); }

@media (max-width: 62rem) {
  .desk { grid-template-columns: minmax(0, 1fr); }
}

@media (max-width: 40rem) {
  .page { padding-inline: 0.6rem; }
  .sheet { padding-inline: 0.7rem; }
}
