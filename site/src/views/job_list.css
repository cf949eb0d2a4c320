ul { display: grid; gap: 0.55rem; margin: 0; padding: 0; list-style: none }
:global(.spread) ul { grid-template-columns: repeat(auto-fill, minmax(14rem, 1fr)); gap: 0.7rem 2.2rem }
li { display: grid; grid-template-columns: auto minmax(0, 1fr) auto; align-content: start; align-items: center; column-gap: 0.5rem; margin: 0; line-height: 1.3; overflow-wrap: anywhere }
li:has(small) > :global(svg) { grid-row: span 2 }
b { font-weight: 600 }
li small { grid-area: 2 / 2 / 3 / 4; color: var(--muted-foreground) }
li:has(> :global(.job-menu)) small { grid-column: 2 }
li > :global(.job-menu) { grid-area: 2 / 3; justify-self: end; margin-block: -0.3rem }
li > :is(.card-note, .tick) { grid-column: 2 / -1 }
.thawing b { color: var(--frozen) }
.tool { display: grid; place-items: center; width: 1.6rem; color: var(--muted-foreground) }
.minutes { grid-area: 1 / 3; justify-self: end; color: var(--muted-foreground); font-size: 0.8rem; white-space: nowrap }

.tick { display: flex; align-items: center; justify-self: start; gap: 0.4rem; margin-top: 0.2rem; font-size: 0.85rem; font-weight: 400; cursor: pointer }
.made b { color: var(--muted-foreground) }
.made .tick { color: var(--packed); font-weight: 600 }

@media (pointer: coarse) {
  li > :global(.job-menu) { margin-block: -0.8rem }
  .tick { min-height: 2.4rem; margin-top: 0; padding-inline-end: 1rem }
}
