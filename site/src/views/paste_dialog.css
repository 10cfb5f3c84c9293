.paste { width: min(40rem, 100vw - 2rem); max-width: none }
textarea { min-height: 6rem; max-height: 11rem }
ul { max-height: 14rem; margin: 0; padding: 0; overflow-y: auto }
li { display: flex; flex-wrap: wrap; align-items: center; justify-content: end; gap: 0.2rem 0.75rem; margin: 0; padding: 0.3rem 0.2rem; border-bottom: 1px solid var(--border) }
li > :first-child { flex: 1 10rem }
.price { font-variant-numeric: tabular-nums }
