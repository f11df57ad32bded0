.adding input { flex: 1 1 9rem; min-width: 0 }
