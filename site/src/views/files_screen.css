.reports { --gap: 0.5rem; }
.reports:empty { position: absolute; }
.loaded { white-space: nowrap; }
code { justify-self: start; }
