svg { display: block; width: 100%; max-height: 17rem; margin: auto }
text { text-anchor: middle }
.name { fill: var(--foreground); font-size: 16px; font-weight: 700 }

.arrow { fill: var(--series) }
.shaft { fill: none; stroke: var(--series); stroke-width: 3.5 }
.arrow circle { stroke: var(--concrete); stroke-width: 2 }

.arrow text {
  fill: var(--background);
  font-size: 13px;
  font-weight: 700;
  dominant-baseline: central;
}

@media screen and (prefers-reduced-motion: no-preference) {
  .shaft { stroke-dasharray: 1; animation: draw 600ms ease-out }
}

@keyframes draw { from { stroke-dashoffset: 1 } }
