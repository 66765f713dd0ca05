header { display: flex; align-items: center; gap: 0.6rem; margin-bottom: 0.5rem }

/* The wheels are placed over the drawing of the chassis, in shares of its size. */
.rig { position: relative; max-width: 22rem; margin-inline: auto }
.rig > svg { display: block; width: 100% }
.steel { fill: light-dark(#55524d, #77736c) }
.frame { fill: #cf9400 }
.deck { fill: var(--yellow) }
.cab { fill: #fff6dc }
.grille { stroke: #9a6e00; stroke-width: 2; stroke-linecap: round }

.slot { position: absolute; display: grid; grid-template: minmax(0, 1fr) / minmax(0, 1fr); top: 50%; width: 21%; height: 39%; border-radius: 13px }
.at-1 { top: 5%; left: 8% }
.at-2 { top: 5%; right: 8% }
.at-3 { left: 0 }
.at-4 { left: 22.5% }
.at-5 { right: 22.5% }
.at-6 { right: 0 }

.position {
  position: absolute;
  z-index: 1;
  top: -9px;
  left: calc(50% - 9px);
  width: 18px;
  color: var(--panel);
  background: var(--flag, var(--muted-foreground));
  border-radius: 50%;
  box-shadow: 0 0 0 2px var(--panel);
  font-size: 11px;
  font-weight: 700;
  line-height: 18px;
  text-align: center;
  pointer-events: none;
}

.has-fault { --flag: var(--bad); box-shadow: 0 0 0 3px #ee4b40 }
.has-warning { --flag: var(--due); box-shadow: 0 0 0 3px #f0a020 }

.gauge {
  position: absolute;
  top: 93.5%;
  display: flex;
  align-items: center;
  justify-content: center;
  gap: 0.2rem;
  width: 43.5%;
  margin: 0;
  font-size: 0.78rem;
  font-weight: 700;
}

.gauge::before { content: ""; position: absolute; inset: -7px 22% 100%; border: 2px solid; border-top: 0 }
.gauge-left { left: 0 }
.gauge-right { right: 0 }

.findings {
  display: grid;
  gap: 0.15rem;
  margin: 0.7rem 0 0;
  padding: 0.5rem 0 0;
  border-top: 1px solid var(--border);
  font-size: 0.8rem;
}

.findings li { display: flex; align-items: center; gap: 0.4rem; margin: 0 }

.bare {
  display: grid;
  place-content: center;
  place-items: center;
  height: auto;
  padding: 0;
  color: var(--muted-foreground);
  background: var(--floor);
  border: 2px dashed var(--input);
  border-radius: 13px;
  font-size: 11px;
}
