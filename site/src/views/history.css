.history { display: grid; gap: 0.75rem; margin: 0; padding: 0; }
li { display: grid; grid-template-columns: 7rem minmax(0, 1fr); align-items: baseline; margin: 0; }
