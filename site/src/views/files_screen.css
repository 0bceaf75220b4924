.reports { --gap: 0.5rem; }
.reports:empty { position: absolute; }
.loaded { white-space: nowrap; }
.kinds small { white-space: normal; }
code { justify-self: start; }
