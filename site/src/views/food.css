.food { flex: none; width: var(--food-size, 1.6rem); height: var(--food-size, 1.6rem) }
.body, .marks { stroke: rgb(70 35 10 / 0.4); stroke-width: 1.2; stroke-linecap: round; stroke-linejoin: round }
.marks { fill: none }

.tray { display: block; width: 100% }
.well { fill: rgb(0 0 0 / 0.28); transition: fill 0.2s }
.well.filled { fill: #f6ecd6 }
.well-main.filled { fill: #cfe5a9 }
.well-first_side.filled { fill: #fbdcd8 }
.well-second_side.filled { fill: #d9ecf2 }

@media (prefers-reduced-motion: no-preference) {
  .helpings { transform-box: fill-box; transform-origin: center; animation: drop-in 0.25s ease-out }
  :global(.past) .helpings { animation: none }
}

@keyframes drop-in { from { scale: 1.25 } }
