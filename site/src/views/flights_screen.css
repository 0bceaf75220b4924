.flight { display: grid; gap: 0.6rem; color: inherit; text-decoration: none; }
.flight:hover { border-color: var(--ring); }
.flight p { font-size: 0.875rem; }
