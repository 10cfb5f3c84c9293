header {
  display: flex;
  flex-wrap: wrap;
  align-items: center;
  gap: 0.25rem;
  padding-bottom: 0.5rem;
  border-bottom: 1px solid var(--border);
}

.product { display: flex; align-items: center; gap: 0.5rem; margin-inline-end: auto; font-weight: 600 }
.files { display: flex; flex-wrap: wrap; align-items: center; gap: 0.25rem }
