form { max-width: none; border-color: var(--found); }
.fields { align-items: end; }
label { flex: 0 1 6.5rem; }
.evidence { flex: 1 1 14rem; }

.impact { font-weight: 600; }
.impact:not(.danger), .found { color: var(--found); }

/* The thumbs' inner edges point at the times, so the slider overhangs the track by one thumb. */
.thumbs { width: auto; margin-inline: -16px; accent-color: var(--found); --ring: var(--found); --primary: var(--found); }

/* The sentence keeps its height as it changes, so that the slider below stays under a finger. */
@media (max-width: 50rem) {
  .impact { min-height: 3lh; }
}
