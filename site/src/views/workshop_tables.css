.part { display: grid; grid-template-columns: minmax(0, 1fr); gap: 0.5rem }
h3 { break-after: avoid }

/* The table would cut a long cell short. */
span { display: block; white-space: normal; overflow-wrap: break-word }

/* A row keeps its height when its button goes, so that the next one doesn't move under the finger. */
@media screen {
  .fitting { display: flex; align-items: center; min-height: 2.5rem; outline: none }
}
