.choices { display: grid; grid-template-columns: repeat(3, minmax(0, 1fr)); gap: 0.6rem; }

.choice {
  display: flex;
  flex-direction: column;
  align-items: start;
  justify-content: start;
  gap: 0;
  padding: 0.6rem 0.8rem;
  background: color-mix(in srgb, var(--tone) 6%, var(--card));
  border: 1.5px solid color-mix(in srgb, var(--tone) 45%, var(--card));
  border-radius: 0.7rem;
  color: var(--foreground);
  text-align: start;
  white-space: normal;
  transition: background 0.15s, translate 0.15s;
}

.choice:enabled:hover { border-color: var(--tone); translate: 0 -2px; }
.choice:disabled { opacity: 0.6; }

/* A published case is still read, so the verdicts that it wasn't given lose their tint and don't fade. */
.locked .choice[aria-pressed="false"] { background: var(--card); border: 1.5px dashed var(--input); opacity: 1; }

.title { display: flex; align-items: center; gap: 0.4rem; color: var(--tone); font-size: 1.05rem; font-weight: 700; }
.meaning, .working { color: var(--muted-foreground); font-size: 0.8rem; font-weight: 400; }
.result { display: grid; margin-top: 0.2rem; }
.change { overflow-wrap: anywhere; font-size: 1.35rem; line-height: 1.25; font-variant-numeric: tabular-nums; }

.choice[aria-pressed="true"] { background: var(--tone); border-color: var(--tone); opacity: 1; }
.choice[aria-pressed="true"] :is(span, b) { color: var(--card); }

.ruling {
  display: inline-flex;
  align-items: center;
  gap: 0.25rem;
  color: var(--tone);
  font-size: 0.8rem;
  font-weight: 600;
  vertical-align: middle;
  white-space: nowrap;
}

.waiting { color: var(--muted-foreground); font-weight: 400; }

@media (max-width: 40rem) {
  .choices { grid-template-columns: 1fr; gap: 0.4rem; }
  .choice { display: grid; grid-template-columns: auto 1fr; align-items: center; column-gap: 0.5rem; }
  .result { display: contents; text-align: end; }
  .change { grid-area: 1 / 2; }
  .working { grid-column: 1 / -1; text-align: start; }
  .meaning { grid-column: 1 / -1; }
  .ruling { font-size: 0.72rem; }
}
