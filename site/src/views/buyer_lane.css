.heading { margin-top: 0.75rem; }

.figures {
  grid-template-columns: 5.75rem 4.75rem 1fr;
  align-items: center;
  justify-items: end;
  font-variant-numeric: tabular-nums;
  white-space: nowrap;
}

@container timeline (width >= 46rem) {
  .figures { display: grid; }
}

@container timeline (width < 46rem) {
  .buyer { margin-top: 0.4rem; }
  .buyer .figures { display: flex; gap: 0.5rem; }
  .heading .figures { display: none; }
}
