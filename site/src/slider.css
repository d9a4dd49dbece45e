label { gap: 0; white-space: nowrap; }
input { min-width: 0; }
