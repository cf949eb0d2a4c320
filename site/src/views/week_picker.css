.week-picker { display: flex; align-items: center; gap: 0.2rem }
h2 { margin: 0; font-size: 1.4rem; white-space: nowrap }
