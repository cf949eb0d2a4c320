.top-bar { display: grid; grid-template-columns: auto 1fr auto; align-items: center; gap: 0.2rem 2.5rem; padding-block: 0.6rem }
h1 { --food-size: 2rem; display: flex; align-items: center; gap: 0.5rem; margin: 0; font-size: 1.3rem; white-space: nowrap }
.screens { border: 0; box-shadow: none }

@media (width < 50rem) {
  .top-bar { grid-template-columns: 1fr auto; column-gap: 0.5rem }
  h1 { font-size: 1.15rem }
  .screens { grid-area: 2 / 1 / 3 / 3; justify-content: space-between; gap: 0 }
  .screens :global([role="tab"]) { padding-inline: 0.3rem }
}

@media print {
  .top-bar { display: none }
}
