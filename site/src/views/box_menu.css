.box-menu { height: 1.6rem; min-height: 0; color: #fff }
.box-menu:is(:hover, [aria-expanded="true"]) { background: rgb(255 255 255 / 0.2) }

@media (pointer: coarse) {
  .box-menu { width: 2.6rem; height: 2.2rem }
}
