.made-tools { --gap: 0.5rem; }
.made-tools input { flex: 1 1 16rem; min-width: 0; }
