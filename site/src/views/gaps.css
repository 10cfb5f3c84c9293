.sides { display: grid; grid-template-columns: repeat(auto-fit, minmax(min(22rem, 100%), 1fr)); align-items: start; gap: 1.25rem }
section { --gap: 0.75rem; outline: none }
h2 { color: var(--side) }

.gap-card { display: grid; gap: 0.7rem }
.unpriced { border: 1px dashed var(--gap-ink); background: var(--gap-wash) }
header { display: flex; flex-wrap: wrap; justify-content: space-between; align-items: baseline; gap: 0 1rem }
header strong { color: var(--gap-ink) }

/* A vendor's name can be longer than the card is wide. */
.their-price { justify-self: start; height: auto; white-space: normal }
