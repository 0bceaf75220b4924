form { max-width: none; }
.amount { align-items: end; }
.amount label { flex: 1 1 5rem; min-width: 0; white-space: nowrap; }
.primary { margin-top: auto; }
