.part { display: grid; grid-template-columns: minmax(0, 1fr); gap: 0.5rem }
h3 { break-after: avoid }

/* The three parts' columns line up. */
@media (width >= 48rem) {
  .part :global(table) { table-layout: fixed }
}
