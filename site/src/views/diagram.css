/* A parking bay seen from above, with the chassis rails running down the middle. */
.bay {
  --rails: linear-gradient(90deg, var(--steel) 16%, transparent 0 84%, var(--steel) 0);
  display: grid;
  gap: 0.9rem;
  padding: 1rem clamp(0.4rem, 3%, 1.5rem) 1.5rem;
  border-inline: 5px solid var(--bay-line);
  border-radius: 6px;
  background: var(--rails) 50% 3rem / 7% calc(100% - 3.6rem) no-repeat, var(--concrete);
  container-type: inline-size;
}

.nose {
  justify-self: center;
  width: 52%;
  padding: 1.7rem 0 0.3rem;
  border: 2px solid var(--steel);
  border-radius: 1.8rem 1.8rem 0.4rem 0.4rem;
  background: radial-gradient(46% 1.1rem at 50% 1.5rem, var(--steel) 97%, transparent) 0 0 / 100% 1.5rem no-repeat, var(--bodywork);
  color: var(--muted-foreground);
  font-size: 0.7rem;
  letter-spacing: 0.12em;
  text-align: center;
  text-transform: uppercase;
}

.nose.trailer {
  width: 80%;
  border-radius: 0.4rem;
  background: radial-gradient(circle at 50% 0.95rem, var(--steel) 0.45rem, transparent 0.5rem), var(--bodywork);
}

.axle {
  display: grid;
  grid-template-columns: 1fr 1fr 9% 1fr 1fr;
  gap: 4px;
  background: linear-gradient(var(--steel) 0 0) center / 90% 10px no-repeat;
}

.wheel {
  display: grid;
  grid-template: auto minmax(3.5em, auto) minmax(3.9em, 1fr) auto / minmax(0, 1fr);
  gap: 0.25rem;
  justify-items: center;
  min-width: 0;
  height: auto;
  padding: 0.45rem 0.5rem 0.6rem;
  border-radius: 1.1rem;
  /* The stripes down each shoulder are the tread blocks. */
  background:
    linear-gradient(var(--rubber) 0 0) center / calc(100% - 14px) 100% no-repeat,
    repeating-linear-gradient(var(--rubber) 0 8px, #565d68 8px 11px);
  color: #fff;
  font-size: 0.8rem;
  line-height: 1.25;
  text-align: center;
  white-space: normal;
  cursor: pointer;
  transition: translate 120ms;
  --badge-size: 0.7rem;
}

.wheel:hover { translate: 0 -2px }

.wheel[aria-pressed=true] {
  box-shadow: 0 0 0 3px var(--concrete), 0 0 0 6px var(--ring);
  z-index: 1;
}

.wheel:is([data-status=unchecked], [data-status=bare]) { --rubber: light-dark(#454c57, #2f353e) }
.wheel[data-spot=right_inner] { grid-column: 4 }
.wheel[data-spot=right] { grid-column: 5 }

.code { font-size: 0.95rem }
.recorded, .found { display: grid; align-content: start; width: 100% }
.recorded { color: #c4cad4 }
.found:not(:empty) { padding-top: 0.25rem; border-top: 1px solid #565d68 }
.found .serial { color: var(--tone); font-weight: 700 }
.marks { display: grid; grid-template-columns: 100%; gap: 0.25rem; justify-items: center; width: 100% }
small { color: #b0b7c3; font-size: 0.6rem; letter-spacing: 0.08em; text-transform: uppercase }

@container (width < 27rem) {
  .wheel { padding-inline: 0.2rem; font-size: 0.72rem; --badge-size: 0.62rem; --badge-icon: none }
  .axle { grid-template-columns: 1fr 1fr 4% 1fr 1fr }
}
