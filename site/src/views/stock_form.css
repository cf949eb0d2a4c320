form { max-width: none; margin-top: var(--day-gap); gap: 0.6rem }
p { margin: 0 }
.fields { display: flex; flex-wrap: wrap; align-items: end; gap: 0.8rem 1rem }
.fields > label:not(.frozen) { flex: 0 1 11rem }
.frozen { align-self: end; padding-bottom: 0.45rem }
