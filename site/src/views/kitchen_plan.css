.kitchen { display: grid; gap: var(--day-gap); margin-top: 2.2rem }
p { margin: 0 }

.sessions { display: grid; grid-template-columns: repeat(5, minmax(0, 1fr)); gap: var(--day-gap) }
.day-sessions { display: grid; grid-row: span 2; grid-template-rows: subgrid }

.session {
  display: grid;
  grid-template-columns: minmax(0, 1fr);
  align-content: start;
  gap: 0.55rem;
  padding: 0.8rem;
  border: 1px solid var(--border);
  border-radius: 0.9rem;
  background: var(--card);
  break-inside: avoid;
  scroll-margin-top: var(--day-gap);
}

.session.idle { border-style: dashed; background: none }
.session.over { border-color: var(--destructive) }
.gone { padding: 0.8rem; border: 1px dashed var(--border); border-radius: 0.9rem; color: var(--muted-foreground) }

header { display: flex; align-items: center; gap: 0.2rem }
h3 { display: flex; flex: 1; flex-wrap: wrap; align-items: center; gap: 0.4rem; margin: 0; font-size: 0.95rem }
h3 small { color: var(--muted-foreground); font-weight: 400 }

.advice { padding: 0.5rem 0.6rem; border-radius: 0.5rem; background: var(--destructive-soft); color: var(--destructive); font-size: 0.85rem }

.next-session { display: none; width: 100%; margin-bottom: 0.7rem; background: var(--card) }

@media screen and (width < 66rem) {
  .next-session { display: flex }
  .sessions, .day-sessions { display: flex; flex-direction: column; gap: var(--day-gap) }
  .gone, .day-sessions:not(:has(.session)) { display: none }
}

@media screen and (36rem <= width < 66rem) {
  .day-sessions { flex-direction: row }
  .day-sessions > * { flex: 1 }
}
