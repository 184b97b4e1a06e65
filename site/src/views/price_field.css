input { width: 100%; min-width: 0; }
input[aria-invalid="true"] { border-color: var(--destructive); outline-color: var(--destructive); }

.advice { margin-top: 0.3rem; font-size: 0.8rem; }
