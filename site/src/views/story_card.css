.story {
  display: grid;
  grid-template-columns: minmax(0, 2fr) minmax(0, 3fr);
  padding: 0;
  overflow: hidden;
  break-inside: avoid;
}

figure { display: grid; margin: 0; padding: 0.5rem; background: var(--concrete) }
.telling { display: grid; gap: 0.25rem; align-content: start; padding: 1rem 1.25rem }

header {
  display: flex;
  flex-wrap: wrap;
  gap: 0.5rem 1rem;
  align-items: center;
  justify-content: space-between;
  padding-bottom: 0.5rem;
}

ol { margin: 0; padding: 0; list-style: none }

.move {
  display: grid;
  grid-template-columns: auto minmax(0, 1fr) minmax(0, 1fr);
  gap: 0.1rem 0.75rem;
  align-items: center;
  margin: 0;
  padding-block: 0.6rem;
  border-top: 1px solid var(--border);
}

.number {
  display: grid;
  place-items: center;
  width: 1.4rem;
  height: 1.4rem;
  border-radius: 50%;
  background: var(--series);
  color: var(--background);
  font-size: 0.8rem;
  font-weight: 700;
}

@media screen and (width < 56rem) {
  .story { grid-template-columns: minmax(0, 1fr) }
  .telling { padding-inline: 0.9rem }
  .move { grid-template-columns: auto minmax(0, 1fr) }
}
