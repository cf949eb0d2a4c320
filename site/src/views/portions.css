.packed { color: var(--packed) }
.stored { color: var(--frozen) }
.wasted { color: var(--wasted) }
.zero { color: var(--muted-foreground); font-weight: 400 }

/* On a phone the table would pull a row's buttons together until they overlap. */
button { margin-inline: 0 }
