.paste { width: min(40rem, 100vw - 2rem); max-width: none }
textarea { min-height: 6rem; max-height: 11rem }
ul { max-height: 14rem; margin: 0; padding: 0; overflow-y: auto }
li { display: flex; align-items: center; gap: 0.75rem; margin: 0; padding: 0.3rem 0.2rem; border-bottom: 1px solid var(--border) }
li > :first-child { flex: 1 }
.price { font-variant-numeric: tabular-nums }
