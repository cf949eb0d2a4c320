.children { display: grid; grid-template-columns: repeat(auto-fit, minmax(min(20rem, 100%), 1fr)); gap: var(--day-gap) }
.limits { display: grid; grid-template-columns: repeat(auto-fill, minmax(9rem, 1fr)); align-items: end; gap: 0.8rem 1rem }
.known { margin-bottom: var(--day-gap); font-size: 0.88rem }
.known :is(p, ul) { margin-block: 0.3rem }
.known li { word-break: keep-all }
