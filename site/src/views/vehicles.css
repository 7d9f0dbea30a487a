.fleet {
  display: grid;
  grid-template-columns: repeat(auto-fill, minmax(12.5rem, 1fr));
  gap: 0.5rem;
  margin: 0;
  padding: 0;
  list-style: none;
}

.fleet:empty { display: none }

.fleet li {
  display: flex;
  gap: 0.4rem;
  align-items: center;
  margin: 0;
  padding: 0.4rem;
  border: 1px solid var(--border);
  border-radius: var(--radius);
  background: var(--card);
}

.fleet span { display: grid; flex: 1; min-width: 0; overflow-wrap: anywhere }

.axles { display: grid; grid-template-columns: minmax(0, 1fr) 8rem; gap: 1rem; align-items: start }
.axles .stack { gap: 0.5rem }

.axles :global(.thumbnail) {
  box-sizing: border-box;
  width: 100%;
  height: 11rem;
  padding: 0.5rem;
  border-radius: var(--radius);
  background: var(--concrete);
}

[aria-pressed=true] { background: var(--selected); box-shadow: inset 0 0 0 1px var(--ring) }
