.part { display: grid; grid-template-columns: minmax(0, 1fr); gap: 0.5rem }
h3 { break-after: avoid }
