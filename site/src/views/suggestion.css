.suggested { font-size: 2.5rem; font-weight: 700; letter-spacing: -0.02em; line-height: 1.15; }

.price-bar { display: flex; flex: none; gap: 2px; height: 0.6rem; margin-top: auto; overflow: hidden; border-radius: 1rem; }

.shares { display: grid; gap: 0.2rem; margin: 0; padding: 0; font-size: 0.875rem; }
.shares li { display: flex; gap: 0.5rem; align-items: center; margin: 0; }
.shares b { margin-left: auto; }
.dot { width: 0.6rem; height: 0.6rem; border-radius: 50%; }

.refunded { background: var(--success-mark); }
.credited { background: var(--warning-mark); }
.charged-back { background: var(--muted-foreground); }
.unpaid { background: var(--ring); }
.rest { background: var(--accent); }
