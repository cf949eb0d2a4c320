.top-bar { display: flex; align-items: center; justify-content: space-between; gap: 1.5rem; padding-block: 0.8rem }
h1 { margin: 0; font-size: 1.35rem }
.week-bar { display: flex; flex-wrap: wrap; align-items: center; justify-content: space-between; gap: 0.6rem 2rem; min-height: 2.6rem; margin-bottom: 1rem }
