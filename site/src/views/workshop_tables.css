.part { display: grid; grid-template-columns: minmax(0, 1fr); gap: 0.5rem }
h3 { break-after: avoid }

/* The table would cut a long cell short. */
span { display: block; white-space: normal; overflow-wrap: break-word }
