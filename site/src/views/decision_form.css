form { max-width: none; }
.amount { align-items: end; }
.amount label { flex: 1 1 8rem; }
.primary { margin-top: auto; }
