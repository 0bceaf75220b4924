.one-session { --session-height: 2.5rem; }

.minutes { display: grid; grid-template-columns: repeat(4, auto); gap: 0.75rem; margin: 0; }
dt { color: var(--muted-foreground); font-size: 0.8125rem; font-weight: normal; }
dd { margin: 0; font-size: 1.25rem; font-weight: 600; }

@media (max-width: 40rem) {
  .minutes { grid-template-columns: 1fr 1fr; }
}
