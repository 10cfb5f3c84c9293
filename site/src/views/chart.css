.chart { position: relative; height: 17rem; margin-top: 1.75rem; font-size: 0.75rem; white-space: nowrap }
svg { position: absolute; width: 100%; height: 100% }
polygon { fill: var(--side); fill-opacity: 0.22; stroke: var(--side); stroke-width: 1.5; vector-effect: non-scaling-stroke }

.grid-line { position: absolute; width: 100%; border-top: 1px solid var(--border) }
.grid-line span { position: absolute; right: calc(100% + 0.5rem); translate: 0 -50%; color: var(--muted-foreground) }

.now { position: absolute; height: 100%; border-left: 1.5px dashed var(--foreground) }
.now span {
  position: absolute;
  bottom: 100%;
  translate: -50%;
  padding: 0.1rem 0.5rem;
  border-radius: 1rem;
  background: var(--foreground);
  color: var(--card);
}
