.shell > header {
  padding-inline: 1rem;
  --secondary: #22406d;
  --muted-foreground: #b4c3db;
}

.shell > header, .shell > header nav { background: #10233f; }
.shell > header nav { margin-inline: 0 auto; }
.shell > header > button { margin-inline-start: 0; }
.tagline { color: var(--muted-foreground); }
.unreadable { margin: 0; border-radius: 0; }

@media (max-width: 62rem) {
  .tagline { display: none; }
}
