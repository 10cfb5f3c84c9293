.lead { margin-inline-end: auto }
ol { display: grid; gap: 0.75rem; margin: 0; padding: 0; counter-reset: question }

.question {
  display: grid;
  grid-template-columns: 1.5rem minmax(0, 5fr) minmax(0, 3fr) 9rem;
  align-items: center;
  gap: 0.75rem 1.5rem;
  margin: 0;
}
.question::before {
  counter-increment: question;
  content: counter(question);
  color: var(--muted-foreground);
  font: 1.9rem var(--font-heading);
  white-space: nowrap;
}

.ask, .answer { display: grid; gap: 0.3rem }
.answer { grid-column: -2 }

.gauge { display: grid; gap: 0.75rem }
.scale { position: relative; height: 0.6rem; margin-top: 0.5rem; background: var(--border) }
.scale * { position: absolute; inset-block: 0 }
.scale i { background: var(--side) }
.loses { right: 0 }
b { border: 2px solid var(--foreground); border-radius: 4px }
.scale b { inset-block: -0.4rem }
small b { display: inline-block; width: 1.1rem; height: 0.7rem; margin-inline-end: 0.4rem }

@media (max-width: 800px) {
  .question { grid-template-columns: minmax(0, 1fr) }
  .question::before { display: none }
  .answer { display: flex }
}
