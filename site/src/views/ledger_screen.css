small { display: block; color: var(--muted-foreground); font-weight: normal; }
.stats { padding-bottom: 1rem; }
