.quote { border-top: 3px solid var(--side) }
header { display: flex; flex-wrap: wrap; align-items: center; gap: 0.5rem }
h2 { flex: 1 1 12rem; color: var(--side) }
h2 input { width: 100%; max-width: 24rem; padding-inline: 0.4rem; margin-inline-start: -0.45rem }
.quote :global(.multi-select:not(:hover, :focus-within)) { border-color: var(--border) }
.quote :global(.chip) { background: var(--side-wash); color: var(--side) }
.cover { display: block; margin-top: 0.2rem }
.check { text-align: end }
.actions { display: flex }
.actions button { flex: none; margin: 0 }
.quote :global(.multi-select input) { flex-basis: 2rem; min-width: 2rem; width: 2rem }

@media (max-width: 800px) {
  h2 { flex-basis: 100% }
  .quote :global(td:has(.multi-select)) { grid-column: 1 / -1; flex-basis: 100% }
}
