.letter {
  flex: 1;
  padding: 0.85rem 1rem;
  border-radius: var(--radius);
  background: var(--muted);
  font: 1rem/1.55 var(--font-writing);
  white-space: pre-line;
}
