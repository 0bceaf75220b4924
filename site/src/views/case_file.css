.case-file { display: grid; grid-template-columns: minmax(0, 1fr); gap: 1rem; max-width: 68rem; margin-inline: auto; }

header { display: flex; gap: 0.85rem; align-items: center; }
hgroup { flex: 1; min-width: 0; }
.portrait { flex: none; width: 2.75rem; height: 2.75rem; font-size: 1rem; }

blockquote { margin: 0; padding-left: 1rem; border-left: 3px solid var(--ring); color: inherit; }
blockquote p { font: 1.05rem/1.5 var(--font-writing); white-space: pre-line; }

.verdict { display: flex; flex-wrap: wrap; gap: 1rem; }
.verdict > :global(:first-child) { flex: 2 1 16rem; }
.verdict > :global(:last-child) { flex: 3 1 22rem; min-width: 0; }
