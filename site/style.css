@import "stet/look";

@palette { color: #1f5fc4; gray: cool }

:root {
  --mono: ui-monospace, "SF Mono", "Cascadia Mono", "DejaVu Sans Mono", Menlo, monospace;
  --concrete: light-dark(#eceef1, #23272e);
  --bodywork: light-dark(#ffffff, #363c46);
  --steel: light-dark(#aab2bd, #59616d);
  --rubber: light-dark(#24282e, #0c0e11);
  --bay-line: light-dark(#f2c230, #a8851c);
}

/* Each status has one color, wherever it's shown. All of them are light enough for dark text. */
[data-status] { --tone: #b4bcc8 }
[data-status=in_place] { --tone: #5fd08d }
[data-status=moved] { --tone: #6db4ff }
[data-status=confirmed] { --tone: #c3a6ff }
[data-status=undecided] { --tone: #ffc53d }
[data-status=recheck] { --tone: #ff8a80 }

.shell > header { padding-inline: max(clamp(0.75rem, 2.5vw, 2rem), 50% - 40rem) }

main.screen {
  box-sizing: border-box;
  display: grid;
  grid-template-columns: minmax(0, 1fr);
  align-content: start;
  gap: 1.25rem;
  width: 100%;
  max-width: 84rem;
  margin-inline: auto;
  padding: 1.25rem clamp(0.75rem, 2.5vw, 2rem) 3rem;
}

.screen :is(h1, h2, h3, p):not(dialog *) { margin: 0 }

.screen-head {
  display: flex;
  flex-wrap: wrap;
  gap: 0.75rem 1.5rem;
  align-items: end;
  justify-content: space-between;
}

.serial { font-family: var(--mono); font-size: 0.95em; overflow-wrap: anywhere }
.problem { color: var(--destructive) }

/* A move has the same color in a story's drawing as in its list. */
[data-series="1"] { --series: light-dark(#1558d6, #8ab8ff) }
[data-series="2"] { --series: light-dark(#c2410c, #ffab70) }
[data-series="3"] { --series: light-dark(#047857, #5fdcae) }
[data-series="4"] { --series: light-dark(#a21caf, #ee9cf7) }
[data-series="5"] { --series: light-dark(#8a6100, #f0cc5a) }
[data-series="0"] { --series: light-dark(#be123c, #ff96ad) }

@media print {
  .screen-only { display: none }
}
