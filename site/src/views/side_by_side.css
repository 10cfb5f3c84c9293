header, .map {
  display: grid;
  grid-template-columns: minmax(0, 10fr) 3fr minmax(0, 6fr) 3fr minmax(0, 10fr);
}
header > *, .map > * { grid-row: 1 }

header {
  align-items: center;
  margin-bottom: 0.8rem;
  padding-bottom: 0.8rem;
  border-bottom: 1px solid var(--border);
}
.subtotal { display: grid; grid-column: 1 }
.subtotal.side-b { grid-column: -2; text-align: end }
.subtotal .eyebrow { color: var(--side) }
.subtotal strong { font-size: 1.15rem; font-variant-numeric: tabular-nums }
.finding { grid-column: 2 / 5; text-align: center; color: var(--side, var(--muted-foreground)) }

/* The wires rely on each column's rows being one height, with no gaps between them. */
ul { display: grid; grid-auto-rows: 1fr; margin: 0; padding: 0; list-style: none }
li { display: grid; align-items: center; margin: 0; padding-block: 2px }

.needs { grid-column: 3; text-align: center }
.need {
  padding: 0.35rem 0.75rem;
  border: 1px solid var(--input);
  border-radius: 1.1rem;
  background: var(--card);
  font-weight: 600;
}
.need.lit { background: var(--foreground); color: var(--card) }

.rows.side-a { grid-column: 1 }
.rows.side-b { grid-column: -2 }

.box {
  display: flex;
  flex-wrap: wrap;
  place-content: center end;
  gap: 0 0.75rem;
  height: 100%;
  padding: 0.2rem 0.7rem;
  border: 1px solid color-mix(in srgb, var(--side) 25%, var(--card));
  border-radius: 6px;
  background: var(--side-wash);
  text-align: start;
}
.box small { width: 100%; color: var(--muted-foreground) }
.name { flex-grow: 1 }
.amount { color: var(--side); font-weight: 600; font-variant-numeric: tabular-nums }

.gap { --side: var(--gap-ink); --side-wash: var(--gap-wash) }
.box.gap { border: 1px dashed var(--side) }
.box.lit { border-color: var(--side); box-shadow: 0 0 0 1px var(--side) }

.wires { position: relative; grid-column: 2 }
.wires.side-b { grid-column: 4; scale: -1 1 }
svg { position: absolute; width: 100%; height: 100%; overflow: visible }
path { fill: none; stroke: var(--side); stroke-width: 1.5; opacity: 0.5; vector-effect: non-scaling-stroke }
path.gap { stroke-dasharray: 4 4; opacity: 0.9 }
path.lit { stroke-width: 2.5; opacity: 1 }

/* A phone has no room for wires, so the needs go above the two columns. */
@media (max-width: 800px) {
  header, .map { grid-template-columns: repeat(2, minmax(0, 1fr)); gap: 0.5rem }
  .finding, .needs { grid-column: 1 / -1 }
  header .subtotal, .map .rows { grid-row: 2 }
  .subtotal strong { font-size: 1rem }
  .needs { display: flex; flex-wrap: wrap; justify-content: center; gap: 0 0.25rem }
  .need { padding-block: 0.1rem }
  .rows { grid-auto-rows: auto }
  .map { font-size: 0.85rem }
  .wires { display: none }
}
