.flight-screen {
  display: grid;
  grid-template-columns: minmax(0, 1fr);
  gap: 1rem;
  align-content: start;
  width: 100%;
  max-width: 84rem;
  margin-inline: auto;
  padding: 1.25rem clamp(1rem, 2vw, 1.75rem) 3rem;
}

header { justify-content: space-between; }

.totals { display: flex; flex-wrap: wrap; gap: 0.5rem 2.25rem; margin: 0; }
dt { color: var(--muted-foreground); font-size: 0.8125rem; font-weight: normal; }
dd { margin: 0; font-size: 1.25rem; font-weight: 600; }

@media (max-width: 40rem) {
  .totals { display: grid; grid-template-columns: 1fr 1fr; width: 100%; }
}
