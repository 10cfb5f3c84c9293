.plot { padding-inline: 4.5rem 1rem }
.undecided { --side: var(--muted-foreground); --side-wash: var(--muted) }
i { background: var(--side) }

.strip { display: flex; height: 0.6rem; margin-top: 0.4rem; border-radius: 1rem; overflow: hidden }
.strip .undecided { background: var(--border) }

.years { display: flex; margin-top: 0.3rem; color: var(--muted-foreground); font-size: 0.75rem; text-align: center }
.years > span { flex: 1; border-inline-end: 1px solid var(--border) }

.runs { display: grid; grid-template-columns: repeat(auto-fit, minmax(7.2rem, 1fr)); gap: 0.5rem }
.run { display: grid; justify-content: start; gap: 0; padding: 0.5rem; border-radius: 6px; background: var(--side-wash); text-align: start }
.run span { font-size: 0.78rem }
.run strong { color: var(--side) }
.run[aria-pressed=true] { box-shadow: 0 0 0 2px var(--side) }

@media (max-width: 800px) {
  .plot { padding-inline: 3.5rem 0.75rem }
}
