.packed { color: var(--packed) }
.stored { color: var(--frozen) }
.wasted { color: var(--wasted) }
.zero { color: var(--muted-foreground); font-weight: 400 }

/* On a phone the table would pull a row's buttons together until they overlap. */
button { margin-inline: 0 }

/* Until it turns into cards the table has to fit, or its buttons would be out of view. So its text
   wraps, and each column takes just the room that it needs. */
@container (width > 48rem) {
  .sheet :global(table) { table-layout: auto; min-width: 0 }
  .sheet :global(td.wrap) { min-width: 0 }
  .sheet :global(td.wrap:first-child) { min-width: 16cqw; overflow-wrap: anywhere }
  .sheet :global(td.wrap:has(.left)) { min-width: 18cqw }
}

@container (48rem < width < 66rem) {
  .sheet :global(:is(th, td):not(:first-child)) { padding-inline: 0.5rem 0 }
  .sheet :global(tr > .numeric + :is(th, td):not(.numeric)) { padding-inline-start: 1rem }
}
