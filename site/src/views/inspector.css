#inspector {
  display: grid;
  grid-template-columns: minmax(0, 1fr);
  gap: 0.9rem;
  scroll-margin-block: 4.5rem;
}

[role=status]:empty { position: absolute }

header {
  display: flex;
  flex-wrap: wrap;
  gap: 0.1rem 1rem;
  align-items: center;
  justify-content: space-between;
  margin: 0;
}

header p { width: 100%; color: var(--muted-foreground) }
.marks { display: flex; flex-wrap: wrap; gap: 0.25rem; align-items: center; --mark-depth: inline }

.last-saved {
  display: flex;
  align-items: center;
  justify-content: space-between;
  padding-bottom: 0.7rem;
  border-bottom: 1px solid var(--border);
}

form { display: grid; gap: 0.75rem }

.serial-row {
  display: grid;
  grid-template-columns: minmax(0, 1fr) auto auto;
  gap: 0.35rem;
  align-items: end;
}

.serial-row input { font-size: 1.05rem; letter-spacing: 0.06em; text-transform: uppercase }
.serial-row button { font-family: var(--mono); font-size: 1.05rem }
.serial-row small { grid-column: 1 / -1 }
.pair { display: grid; grid-template-columns: minmax(0, 2fr) minmax(0, 3fr); gap: 0.75rem }

@media (width >= 50rem) {
  #inspector { position: sticky; top: 4.5rem }
}
