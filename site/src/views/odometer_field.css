.odometer { display: grid; gap: 0.2rem; justify-items: end; text-align: end }
label { display: flex; gap: 0.6rem; align-items: center }
input { width: 7rem; text-align: end; font-variant-numeric: tabular-nums }
