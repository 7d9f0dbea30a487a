.evidence { grid-area: 1 / 3 / 3 }
.identity, .gone { grid-column: 2 }
.gone, .warnings { grid-column: 2 / -1 }
.warnings { display: grid; gap: 0.4rem; margin-top: 0.3rem }
.warnings:empty { display: none }

.questions {
  display: grid;
  grid-template-columns: repeat(auto-fill, minmax(min(21rem, 100%), 1fr));
  gap: 1rem;
  align-items: start;
}

.question { display: grid; grid-template-columns: minmax(0, 1fr); gap: 0.7rem }
.question header { display: flex; align-items: center; justify-content: space-between }
.question > button { justify-self: start }

@media (width < 56rem) {
  .evidence { grid-area: 3 / 2 }
}
