@import "stet/look";

@palette { color: #b8402c; gray: warm }

:root {
  --radius: 0.6rem;
  --font-heading: "Iowan Old Style", "Hiragino Mincho ProN", Georgia, "Liberation Serif", serif;
  --paper: light-dark(#faf5ea, #1b1815);
  --card: light-dark(#fff, #26221e);
  --secondary: light-dark(#f0e7d4, #332e29);
  --page-margin: clamp(0.9rem, 2.5vw, 2rem);
  --day-gap: 0.9rem;

  /* These three stand for packed, stored and wasted portions wherever they appear. */
  --packed: light-dark(#42752f, #93c97a);
  --frozen: light-dark(#23689c, #86c1ee);
  --wasted: light-dark(#995a00, #f0b457);
}

html, body { background: var(--paper) }

.app { max-width: 88rem; margin-inline: auto; padding: 0 var(--page-margin) 4rem }

/* Each child's boxes have a color of their own. */
.lacquer-0 { --lacquer: #2f4a72 }
.lacquer-1 { --lacquer: #ad3d2b }
.lacquer-2 { --lacquer: #446638 }
.lacquer-3 { --lacquer: #68426f }

.dish-options { min-width: 15rem; max-height: 19rem }
.dish-options [role="option"] { display: flex; align-items: center; gap: 0.5rem }

/* Each screen begins with a bar that has its title, and then its buttons. */
.screen-bar { display: flex; flex-wrap: wrap; align-items: center; justify-content: space-between; gap: 0.6rem 2rem; min-height: 2.6rem; margin-bottom: 0.9rem }
h2 { margin: 0; font: 700 1.4rem var(--font-heading) }

.sheet { --background: var(--card); padding: 1rem; border: 1px solid var(--border); border-radius: 0.9rem; background: var(--card) }

.notice { display: flex; flex-wrap: wrap; align-items: center; gap: 0.5rem 0.7rem; margin-bottom: 0.9rem; padding: 0.5rem 0.9rem; border-radius: 0.8rem; background: var(--secondary) }
.notice button:not(.ghost) { background: var(--card) }
.notice p { flex: 1 1 14rem; margin: 0 }
.notice.expired { background: color-mix(in oklab, #eeae35 24%, var(--paper)) }
.notice.serious { background: var(--destructive-soft); color: var(--destructive) }

/* The controls on a session's card are small, so that its jobs stay easy to read. */
.card-button { flex: none; width: 1.7rem; height: 1.7rem; min-height: 0; color: var(--muted-foreground) }
.card-note { display: flex; align-items: center; gap: 0.3rem; margin: 0; font-size: 0.8rem; font-weight: 600 }

@media (pointer: coarse) {
  .card-button { width: 2.6rem; height: 2.6rem }
}

.settings { display: grid; gap: 0.6rem; margin-top: var(--day-gap) }
.settings p { margin: 0 }
.sheet h3 { margin: 0; font: 700 1.1rem var(--font-heading) }

@media print {
  @page { size: landscape; margin: 1cm }
  :root { --paper: none; --page-margin: 0px; --day-gap: 0.5rem; print-color-adjust: exact }
  .notice.welcome, .screen-bar button, .box button, .card-button { display: none }
}
