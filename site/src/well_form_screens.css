.delete { margin-inline-end: auto }
