.packed { color: var(--packed) }
.stored { color: var(--frozen) }
.wasted { color: var(--wasted) }
.zero { color: var(--muted-foreground); font-weight: 400 }
