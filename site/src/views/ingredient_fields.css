.ingredient { display: grid; grid-template-columns: minmax(0, 1fr) 5rem 6.5rem 11.5rem auto; gap: 0.4rem }
.ingredient :global(:is(input, select)) { width: 100%; min-width: 0 }
.ingredient > :global(.field-error) { grid-column: 1 / -1; order: 1 }
.add { justify-self: start }

@media (width < 44rem) {
  .ingredient { grid-template-columns: 5rem 5.5rem minmax(0, 1fr) auto; padding-bottom: 0.5rem }
  .name { grid-column: 1 / -1 }
}
