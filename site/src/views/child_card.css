.child { display: grid; grid-template-columns: minmax(0, 1fr); align-content: start; gap: 0.5rem; border-top: 0.5rem solid var(--lacquer) }
.heading { display: flex; gap: 0.5rem; margin-bottom: 0.3rem }
.heading input { flex: 1; min-width: 0; font: 700 1.1rem var(--font-heading) }
.ruled-out { margin: 0; font-size: 0.88rem; overflow-wrap: anywhere }
