.limits {
  display: grid;
  grid-template-columns: repeat(auto-fill, minmax(min(16.5rem, 100%), 1fr));
  gap: 0.5rem 0.75rem;
  align-items: start;
  max-width: 56rem;
}

.limit { display: grid; gap: 0.2rem }
input { font-variant-numeric: tabular-nums }
