.summary { display: flex; flex: 0 1 40rem; flex-wrap: wrap; justify-content: end; align-items: center; gap: 0.6rem 1.2rem }
.tally { display: grid; flex: 1 1 20rem; max-width: 26rem; gap: 0.3rem }
p { display: flex; justify-content: space-between; gap: 0.9rem; margin: 0; font-size: 0.88rem; white-space: nowrap }
p span { font-weight: 600 }
.packed { color: var(--packed) }
.stored { color: var(--frozen) }
.wasted { color: var(--wasted) }
.bar { display: flex; height: 0.45rem; border-radius: 1rem; overflow: hidden }
.bar span { background: currentColor; transition: flex-grow 0.25s }
.bar .wasted { background: #eeae35 }
