.cell {
  display: flex;
  align-items: center;
  gap: 0.35rem;
  height: 2rem;
  padding-inline: 0.3rem;
  border-radius: 0.5rem;
  background: var(--card);
  min-width: 0;
}

.cell.vacant { background: color-mix(in oklab, var(--card) 86%, var(--lacquer)) }
.cell.suggested { background: var(--warning-soft); outline: 2px dashed #eeae35; outline-offset: -2px }
.suggested .picture { opacity: 0.6 }
.suggested input::placeholder { color: var(--wasted); font-style: italic; opacity: 1 }
.cell:has(> input:focus) { outline: 3px solid #f8d458; z-index: 1 }
.picture { display: flex; flex: none; width: 1.6rem }

.cell > input {
  flex: 1;
  width: 0;
  height: 100%;
  min-height: 0;
  padding: 0;
  border: 0;
  border-radius: 0;
  outline: 0;
  background: none;
  box-shadow: none;
  text-overflow: ellipsis;
}

@media (pointer: coarse) {
  .cell { height: 2.6rem }
}
