@import "stet/look";

@palette { color: #1f5fbf; gray: cool }

:root { --font-letter: Georgia, "Times New Roman", serif; }

/* Violet always means something that was found here, and wasn't in the files. */
:root {
  --found: light-dark(#7238c9, #c3a2f7);
  --found-soft: light-dark(#f1eafd, #32244d);
}

.badge.found { color: var(--found); background: var(--found-soft); }
.badge.quiet { color: var(--muted-foreground); background: none; font-weight: normal; }
