.yard {
  display: grid;
  grid-template-columns: 12.5rem minmax(0, 1fr) 24rem;
  gap: 1.5rem;
  align-items: start;
}

.vehicle { display: grid; gap: 0.75rem }

.vehicles {
  position: sticky;
  top: 4.5rem;
  display: grid;
  gap: 0.25rem;
  max-height: calc(100dvh - 6rem);
  padding: 3px;
  overflow: auto;
}

.vehicles button {
  display: flex;
  flex: none;
  gap: 0.75rem;
  align-items: center;
  justify-content: start;
  height: auto;
  padding: 0.45rem 0.6rem;
  border-radius: var(--radius);
  text-align: start;
}

.vehicles button:hover { background: var(--muted) }

.vehicles button[aria-pressed=true] {
  background: var(--selected);
  box-shadow: inset 0 0 0 1px var(--ring);
}

.vehicles span { display: grid; min-width: 0; line-height: 1.3; overflow-wrap: anywhere }

@media (width < 72rem) {
  .yard { grid-template-columns: minmax(0, 1fr) 22rem; gap: 1rem }
  .vehicles { position: static; grid-column: 1 / -1; display: flex; gap: 0.4rem }

  .vehicles button {
    gap: 0.3rem;
    padding: 0.3rem 0.6rem 0.3rem 0.2rem;
    box-shadow: inset 0 0 0 1px var(--border);
  }
}

@media (width < 50rem) {
  .yard { grid-template-columns: minmax(0, 1fr) }
}
