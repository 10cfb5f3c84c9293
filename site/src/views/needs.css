form { display: flex; flex-direction: row; gap: 0.5rem; max-width: 36rem }
form input { flex: 1; min-width: 0 }

.need-row {
  display: grid;
  flex: 1;
  grid-template-columns: minmax(0, 2fr) minmax(0, 1fr) minmax(0, 1fr) auto;
  align-items: center;
  gap: 0 1rem;
}
.need-row input { font-weight: 600 }
.coverage { display: flex; align-items: center; gap: 0.35rem; color: var(--side) }
.missing { color: var(--gap-ink) }

@media (max-width: 800px) {
  .need-row { grid-template-columns: minmax(0, 1fr) auto }
  .coverage { grid-column: 1; padding-inline: 0.6rem }
  .need-row button { grid-area: 1 / 2 }
}
