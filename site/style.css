@import "stet/look";

@palette { color: #1f5fc4; gray: cool }

:root {
  --mono: ui-monospace, "SF Mono", "Cascadia Mono", "DejaVu Sans Mono", Menlo, monospace;
  --concrete: light-dark(#eceef1, #23272e);
  --bodywork: light-dark(#ffffff, #363c46);
  --steel: light-dark(#aab2bd, #59616d);
  --rubber: light-dark(#24282e, #0c0e11);
  --bay-line: light-dark(#f2c230, #a8851c);
}

/* Each status has one color, wherever it's shown. All of them are light enough for dark text. */
[data-status] { --tone: #b4bcc8 }
[data-status=in_place] { --tone: #5fd08d }
[data-status=moved] { --tone: #6db4ff }
[data-status=confirmed] { --tone: #c3a6ff }
[data-status=undecided] { --tone: #ffc53d }
[data-status=recheck] { --tone: #ff8a80 }

main.screen {
  box-sizing: border-box;
  display: grid;
  grid-template-columns: minmax(0, 1fr);
  align-content: start;
  gap: 1.25rem;
  width: 100%;
  max-width: 84rem;
  margin-inline: auto;
  padding: 1.25rem clamp(0.75rem, 2.5vw, 2rem) 3rem;
}

.screen :is(h1, h2, h3, p) { margin: 0 }
.screen-head { display: flex; flex-wrap: wrap; gap: 0.75rem 1.5rem; align-items: end; justify-content: space-between }
.serial { font-family: var(--mono); font-size: 0.95em; overflow-wrap: anywhere }
.problem { color: var(--destructive) }
