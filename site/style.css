@import "stet/look";

@palette { color: #1f5fbf; gray: cool }

:root { --font-writing: Georgia, "Times New Roman", serif; }

/* Violet always means something that was found here, and wasn't in the files. */
:root {
  --found: light-dark(#7238c9, #c3a2f7);
  --found-soft: light-dark(#f1eafd, #32244d);
}

/* The screens space their parts with gaps, and a name from a file may be of any length. */
main p { margin: 0; }
main hgroup p { margin-top: 0.2rem; }
main :is(h1, h2, p) { overflow-wrap: anywhere; }
.card { gap: 0.75rem; padding: 1rem 1.25rem; }

.badge.found { color: var(--found); background: var(--found-soft); }
.badge.quiet { color: var(--muted-foreground); background: none; font-weight: normal; }
