.child { display: grid; grid-template-columns: minmax(0, 1fr); align-content: start; gap: 0.5rem; border-top: 0.5rem solid var(--lacquer) }
.heading { display: flex; gap: 0.5rem; margin-bottom: 0.3rem }
.heading input { flex: 1; min-width: 0; font: 700 1.1rem var(--font-heading) }
.ruled-out { margin: 0; font-size: 0.88rem; overflow-wrap: anywhere }
.caught { display: flex; flex-wrap: wrap; align-items: center; gap: 0.3rem 0.9rem; margin-bottom: 0.3rem; padding-inline-start: 0.7rem; border-inline-start: 2px solid var(--border); font-size: 0.88rem; overflow-wrap: anywhere }
.caught > span { flex-basis: 100% }
