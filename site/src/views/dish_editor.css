.dish-editor { width: min(44rem, 100vw - 1.5rem); max-width: none }
h2 { margin-bottom: 1rem }
form { max-width: none }
form :global(legend) { font-weight: 700 }

/* Save stays in sight while a long form scrolls. */
footer { position: sticky; bottom: -1.5rem; margin-bottom: -1rem; padding-block: 0.7rem 1rem; border-top: 1px solid var(--border); background: var(--popover) }

.fields { display: grid; grid-template-columns: repeat(auto-fill, minmax(min(8.5rem, 100%), 1fr)); align-items: start; gap: 0.8rem }
.freezes { margin-top: 1.9rem }
.delete { margin-inline-end: auto; color: var(--destructive) }

.swatches { --food-size: 2rem; display: flex; flex-wrap: wrap; gap: 0.2rem }
.swatches label { position: relative; display: flex; padding: 0.25rem; border-radius: 0.6rem; cursor: pointer }
.swatches label:has(:checked) { background: var(--selected); box-shadow: inset 0 0 0 2px var(--primary) }
.swatches label:has(:focus-visible) { outline: 2px solid var(--ring) }

@media (width >= 44rem) {
  .fields { grid-template-columns: repeat(3, 1fr) }
}
