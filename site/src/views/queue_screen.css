.workspace {
  display: grid;
  grid-template-columns: 20.5rem minmax(0, 1fr);
  height: calc(100dvh - var(--look-bars));
}

article { position: relative; overflow-y: auto; padding: 1.25rem 1.75rem 3rem; }
.back { display: none; }

.case-list {
  display: flex;
  flex-direction: column;
  gap: 0.75rem;
  min-height: 0;
  padding: 0.5rem 0.75rem 0;
  background: var(--sidebar);
  border-right: 1px solid var(--border);
}

.entries { flex: 1; overflow-y: auto; margin: 0 -0.25rem; padding: 0.25rem; }
.entries > p { padding: 2rem 1rem; text-align: center; }

.entry {
  display: grid;
  grid-template-columns: minmax(0, 1fr) auto;
  gap: 0.2rem 0.5rem;
  align-items: center;
  padding: 0.65rem 0.75rem;
  border-radius: var(--radius);
  color: inherit;
  text-decoration: none;
}

.entry:hover { background: var(--secondary); }
.entry[aria-current] { background: var(--card); box-shadow: 0 0 0 1.5px var(--ring); }
.entry > :global(:nth-child(even)) { justify-self: end; }

/* A narrow screen has room for the list or a case, but not for both. */
@media (max-width: 56rem) {
  .workspace { display: block; height: auto; }
  .first-case, .workspace:has(.chosen-case) .case-list { display: none; }
  .case-list { border: 0; background: none; }
  .entry[aria-current] { background: none; box-shadow: none; }
  article { padding: 1rem; }
  .back { display: inline-flex; gap: 0.35rem; align-items: center; margin-bottom: 1rem; }
}
