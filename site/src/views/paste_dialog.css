.paste { width: min(40rem, 100vw - 2rem); max-width: none }
textarea { min-height: 6rem; max-height: 11rem }
ul { max-height: 14rem; margin: 0; padding: 0; overflow-y: auto }
li { display: flex; flex-wrap: wrap; align-items: center; justify-content: end; gap: 0.2rem 0.75rem; margin: 0; padding: 0.3rem 0.2rem; border-bottom: 1px solid var(--border) }
li > :first-child { flex: 1 10rem }
.price { font-variant-numeric: tabular-nums }
.mismatch { display: grid; flex: 1 20rem; gap: 0.3rem }
footer { align-items: center }

/* A warning stays in sight when the dialog scrolls. The shadow covers the dialog's padding. */
footer:has(.mismatch) { position: sticky; bottom: 0; background: var(--card); box-shadow: 0 1.5rem var(--card) }
.paste:has(.mismatch) { scroll-padding-bottom: 12rem }
