.limits {
  display: grid;
  grid-template-columns: repeat(auto-fill, minmax(min(14.5rem, 100%), 1fr));
  gap: 0.5rem 0.75rem;
  align-items: start;
}

.limit { display: grid; gap: 0.2rem }
label { font-size: 0.8rem }
input { font-variant-numeric: tabular-nums }
