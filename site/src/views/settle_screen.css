form { max-width: none; }
.counts { display: flex; flex-wrap: wrap; gap: 0 0.75rem; align-items: baseline; }
.counts b { font-size: 1.25rem; }
.fields { align-items: end; }
.fields label { flex: 1 1 14rem; }

.stale { display: flex; flex-wrap: wrap; gap: 0.5rem 1rem; align-items: center; justify-content: space-between; }

.who { display: flex; gap: 0.75rem; align-items: center; }
.who a { overflow-wrap: anywhere; }
small { display: block; color: var(--muted-foreground); }

/* A finger that misses the box would follow the link beside it. */
@media (max-width: 40rem) {
  .who input { width: 1.5rem; height: 1.5rem; }
}
