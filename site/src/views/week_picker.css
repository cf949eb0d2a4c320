.week-picker { display: flex; flex-wrap: wrap; align-items: center; gap: 0.2rem }
h2 { white-space: nowrap }
