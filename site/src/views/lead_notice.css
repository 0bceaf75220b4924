.lead {
  display: flex;
  flex-wrap: wrap;
  gap: 0.5rem 0.75rem;
  align-items: center;
  padding: 0.6rem 0.6rem 0.6rem 1rem;
  border-radius: var(--radius);
  background: var(--warning-soft);
  color: var(--warning);
}

p { flex: 1 1 14rem; color: var(--foreground); }
