.opinion { padding: 0.5rem 0.75rem; background: var(--warning-soft); border-radius: 0.5rem; font-size: 0.9rem; }
.agrees { background: var(--success-soft); }
