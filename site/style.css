@import "stet/look";

@palette { color: #35506b; gray: warm; buttons: ink }

:root {
  --radius: 8px;
  --font-heading: "Iowan Old Style", Charter, "Palatino Linotype", Georgia, "Liberation Serif", serif;
  --paper: light-dark(#f6f3ec, #151412);
  --gap-ink: light-dark(#92500a, #f0b867);
  --gap-wash: light-dark(#fdf3df, #33270f);
}

html, body { background: var(--paper); overflow-wrap: anywhere }
h1, h2, h3, p { margin: 0 }
h1, h2, h3 { font-family: var(--font-heading) }
h2 { font-size: 1.45rem }
h3 { font-size: 1.2rem }

/* Each vendor has one color throughout. Amber is kept for gaps. */
.side-a { --side: light-dark(#0b6e75, #5cc8cc) }
.side-b { --side: light-dark(#7b3fa0, #c9a0ea) }
.side-a, .side-b { --side-wash: color-mix(in srgb, var(--side) 9%, var(--card)) }

.panel {
  --background: var(--card);
  padding: 1.25rem;
  border: 1px solid var(--border);
  border-radius: 12px;
  background: var(--card);
}

.lead { color: var(--muted-foreground) }

.eyebrow {
  color: var(--muted-foreground);
  font-size: 0.72rem;
  font-weight: 600;
  letter-spacing: 0.07em;
  text-transform: uppercase;
}

.legend {
  display: flex;
  flex-wrap: wrap;
  gap: 0.25rem 1.25rem;
  margin: 0;
  padding: 0;
  color: var(--muted-foreground);
  font-size: 0.8rem;
}
.legend li { display: flex; align-items: center; gap: 0.4rem; margin: 0 }
.legend i { flex: none; width: 1.1rem; height: 0.75rem; border-radius: 2px }

/* The steps are numbered, since there's an order to them. */
[role=tablist] { counter-reset: step }
[role=tab] { font-size: 0.95rem; overflow-wrap: normal }
[role=tab]::before {
  counter-increment: step;
  content: counter(step) / "";
  display: inline-grid;
  flex: none;
  place-content: center;
  width: 1.35rem;
  height: 1.35rem;
  border: 1px solid;
  border-radius: 50%;
  font-size: 0.75rem;
}
[role=tab][aria-selected=true]::before { border: 0; background: var(--foreground); color: var(--card) }

/* A field that reads as plain text until it's pointed at. */
input.seamless { min-width: 0; font: inherit; color: inherit; text-overflow: ellipsis }
input.seamless:not(:hover, :focus) { border-color: transparent; background: none; box-shadow: none }

/* Fields share a row equally, but "Paid" is never narrower than its longest choice. */
.field-row { display: flex; flex-wrap: wrap; align-items: end; gap: 0.6rem }
.field-row > * { flex: 1 1 4.75rem; min-width: 0 }
.field-row > .paid { min-width: max-content }
dialog h2 { margin-bottom: 1rem }

@media (max-width: 800px) {
  .panel { padding: 0.9rem }
  [role=tablist] { display: grid; grid-template-columns: repeat(3, auto); gap: 0 0.5rem }
  [role=tab] { justify-content: start; font-size: 0.9rem }
}

/* Three steps and the badge don't fit across a small phone. */
@media (max-width: 400px) {
  [role=tablist] { grid-template-columns: repeat(2, auto) }
}
