small { display: block; color: var(--muted-foreground); font-weight: normal; }
