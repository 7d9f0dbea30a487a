.body { fill: var(--bodywork); stroke: var(--steel); stroke-width: 2 }
.steel { fill: var(--steel) }
.wheel rect { fill: var(--rubber); stroke: var(--rubber); stroke-width: 2 }
.wheel-label rect { fill: var(--rubber) }

.wheel-label text {
  fill: #c9ced6;
  font-size: 11px;
  font-weight: 600;
  text-anchor: middle;
  dominant-baseline: central;
}

:is(.wheel, .wheel-label)[data-status] rect { fill: var(--tone) }
.wheel-label[data-status] text { fill: #14171c }

.wheel:is([data-status=unchecked], [data-status=bare]) rect {
  fill: var(--bodywork);
  stroke: var(--steel);
  stroke-width: 4;
}

.wheel[data-status=bare] rect { stroke-dasharray: 8 6 }

.thumbnail { flex: none; width: 3rem; height: 4rem }
