.case { display: grid; gap: 0.8rem; }

header { display: flex; flex-wrap: wrap; align-items: baseline; gap: 0 0.8rem; }
h2 { outline: none; scroll-margin-top: 7rem; }
header p { font-size: 0.85rem; }

h3.eyebrow { margin-bottom: -0.3rem; color: var(--primary-text); }

.note {
  padding-left: 0.8rem;
  border-left: 3px solid var(--wood);
}

.note b { margin-right: 0.3rem; font-size: 0.85rem; }
.note span { font-family: var(--font-heading); font-style: italic; font-size: 1.05rem; }
