.name { flex: 1 }
.spare { color: var(--packed); font-weight: 600 }
