li { flex-wrap: wrap; }
li > div { flex: 1 1 14rem; }
