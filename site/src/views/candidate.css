.candidate {
  display: grid;
  grid-template-columns: minmax(0, 1fr) auto;
  gap: 0.4rem 0.75rem;
  align-items: center;
  padding: 0.6rem 0.75rem;
  border: 1px solid var(--border);
  border-radius: var(--radius);
}

.who { display: grid }
.marked { color: var(--muted-foreground); font-size: 1rem; letter-spacing: 0.04em }

mark {
  padding: 0;
  border-radius: 0;
  background: light-dark(#fdeeb3, #54450f);
  color: var(--foreground);
  font-weight: 700;
}

.wear { grid-column: 1 / -1; display: grid; gap: 0.3rem }

.gauge {
  position: relative;
  height: 8px;
  margin-top: 3px;
  border-radius: 4px;
  background: var(--secondary);
}

.gauge i { position: absolute; top: 0; height: 100%; border-radius: 4px }
.before { left: 0; background: var(--steel) }

.gauge .expected {
  box-sizing: content-box;
  margin-left: -7px;
  padding-inline: 7px;
  background: #5fd08d;
}

.gauge .found {
  top: -3px;
  width: 3px;
  height: 14px;
  margin-left: -1.5px;
  background: var(--foreground);
}
