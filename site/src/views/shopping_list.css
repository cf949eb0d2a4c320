.aisles { display: grid; grid-template-columns: repeat(auto-fill, minmax(min(17rem, 100%), 1fr)); align-items: start; gap: var(--day-gap) }
.sheet h3 { margin-bottom: 0.4rem }

.line { display: grid; grid-template-columns: auto minmax(0, 1fr) auto; align-items: center; gap: 0 0.6rem; padding-block: 0.45rem; border-top: 1px solid var(--border); cursor: pointer; break-inside: avoid }
.line b { grid-area: 1 / 3; white-space: nowrap }
.line small { grid-column: 2 / -1; margin: 0; padding: 0 }
.name { grid-area: 1 / 2; overflow-wrap: anywhere }
.line:has(:checked) :is(.name, b) { color: var(--muted-foreground); text-decoration: line-through }
