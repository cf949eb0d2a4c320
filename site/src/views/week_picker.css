.week-picker { display: flex; align-items: center; gap: 0.2rem }
h2 { white-space: nowrap }
