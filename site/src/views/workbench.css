.fields { display: grid; grid-template-columns: 1fr 1fr; gap: 0.8rem; }
.fields small { grid-column: 1 / -1; }

input, select { width: 100%; min-width: 0; }
input:invalid { border-color: var(--destructive); outline-color: var(--destructive); }

@media (max-width: 62rem) {
  .fields { order: -1; }
}
