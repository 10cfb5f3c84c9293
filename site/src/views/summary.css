.summary {
  display: grid;
  grid-template-columns: minmax(0, 5fr) minmax(0, 8fr);
  gap: 1.25rem 3rem;
  align-items: center;
  /* Leaving a field can change the verdict, which shouldn't move the button being pressed. */
  min-height: 14.75rem;
  padding: 1rem 1.75rem;
}

.verdict { display: grid; gap: 0.5rem; justify-items: start }
.verdict h2 { font-size: 2.3rem; line-height: 1.1; color: var(--side, inherit) }
.next-question {
  display: block;
  margin-top: 0.25rem;
  padding: 0.5rem 0.75rem;
  border-radius: 6px;
  background: var(--gap-wash);
  text-align: start;
}
.next-question b { color: var(--gap-ink) }
.next-question:hover { box-shadow: 0 0 0 1px var(--gap-ink) }

.ranges { display: grid; gap: 0.9rem }
.range-head { display: flex; flex-wrap: wrap; align-items: baseline; gap: 0 0.5rem; margin-bottom: 0.3rem }
.range-head h3 { color: var(--side) }
.range-head strong { margin-inline-start: auto; font-size: 1.2rem; font-variant-numeric: tabular-nums }

/* The three parts of a bar all start at zero, and the shorter ones lie on top. */
.track { position: relative; height: 1.6rem; border-radius: 4px; background: var(--muted); overflow: hidden }
.track i { position: absolute; inset-block: 0; inset-inline-start: 0; transition: width 0.3s }
.quoted { background: var(--side) }
.gaps-low { background: color-mix(in srgb, var(--side) 50%, var(--card)) }
.spread { background: repeating-linear-gradient(135deg, var(--side) 0 1.5px, var(--side-wash) 1.5px 5px) }
.endless { mask-image: linear-gradient(to right, black 80%, transparent) }

.legend { --side: var(--muted-foreground); --side-wash: var(--card) }

@media (prefers-reduced-motion) {
  .track i { transition: none }
}

@media (max-width: 800px) {
  .summary { grid-template-columns: minmax(0, 1fr); padding: 1rem }
  .verdict h2 { font-size: 1.8rem }
  .range-head strong { font-size: 1rem }
}
