.verdict {
  display: grid;
  grid-template-columns: minmax(0, 1fr);
  gap: 0.6rem;
  padding-top: 0.9rem;
  border-top: 1px solid var(--border);
}

.summary { font-weight: 500 }
ul { display: grid; gap: 0.5rem; margin: 0; padding: 0; list-style: none }
ul:empty { display: none }
details ul { margin-top: 0.5rem }
.near-miss { color: var(--muted-foreground); font-size: 0.85rem }
.mend { justify-self: start }
