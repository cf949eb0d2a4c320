.days { display: grid; grid-template-columns: repeat(5, minmax(0, 1fr)); gap: var(--day-gap) }
.day { display: grid; align-content: start; gap: 0.7rem; min-width: 0 }
.day h3 { margin: 0; font-size: 1.05rem }
.day h3 small { color: var(--muted-foreground); font: 400 0.85rem var(--font-sans) }
.gone { margin: 0; color: var(--muted-foreground); font-size: 0.8rem }
.past .box { opacity: 0.55 }

.box {
  display: grid;
  gap: 3px;
  padding: 0.2rem 0.45rem 0.45rem;
  border-radius: 1rem;
  background: var(--lacquer);
  box-shadow: inset 0 1px 0 rgb(255 255 255 / 0.25), 0 2px 0 rgb(0 0 0 / 0.25), 0 6px 14px -6px rgb(60 30 0 / 0.5);
}

.box.off { --lacquer: #6f6a63; box-shadow: none }
.box.off > :global(:not(header)) { opacity: 0.25 }
.box header { display: flex; align-items: center; gap: 0.3rem; min-width: 0; min-height: 1.6rem; color: #fff }
.box h4 { flex: 1; margin: 0; padding-inline: 0.35rem; color: inherit; font-size: 0.95rem; overflow: hidden; text-overflow: ellipsis; white-space: nowrap }

/* A narrow screen shows a day or two at a time, and swipes to the others. */
@media screen and (width < 66rem) {
  .days {
    grid-template-columns: none;
    grid-auto-columns: min(17rem, 78vw);
    grid-auto-flow: column;
    margin-inline: calc(-1 * var(--page-margin));
    padding: 0 var(--page-margin) 1rem;
    overflow-x: auto;
    scroll-padding-inline: var(--page-margin);
    scroll-snap-type: x proximity;
  }

  .day { scroll-snap-align: start }

  /* The next boxes to pack come first. */
  .days:has(.day:not(.past)) .past { display: none }
}
