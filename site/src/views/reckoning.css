.reckoning { display: grid; grid-template-columns: 10fr 12fr 10fr; align-items: center; row-gap: 1rem }
h3 { text-align: center }

dl { display: grid; grid-template-columns: 1fr auto; gap: 0.3rem 0; margin: 0 }
dd { margin: 0; text-align: end; font-variant-numeric: tabular-nums }
.sum { padding-top: 0.3rem; border-top: 2px solid; color: var(--side); font-size: 1.05rem; font-weight: 700 }

@media (min-width: 801px) {
  .side-a { order: -1 }
}

@media (max-width: 800px) {
  .reckoning { grid-template-columns: 1fr }
}
