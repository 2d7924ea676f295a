input { flex: 1 1 16rem; min-width: 0; }
