@import "stet/look";

@palette { color: #f5b400; gray: warm }

:root {
  --radius: 8px;
  --floor: light-dark(#efece6, #151412);
  --panel: light-dark(#ffffff, #282623);
  --yellow: #f5b400;
  --good: light-dark(#1a7340, #6fd79a);
  --due: light-dark(#975a00, #f7c04a);
  --bad: light-dark(#c62222, #ff8a80);
  --planned: light-dark(#1763d1, #7db4ff);
}

body { background: var(--floor) }
main { max-width: 110rem; margin-inline: auto; padding: 1rem 1.25rem 2rem }

.panel {
  padding: 0.6rem 0.75rem 0.75rem;
  background: var(--panel);
  border: 1px solid var(--border);
  border-radius: 12px;
}

.panel h2 { margin: 0; font-size: 1.05rem; font-weight: 800; overflow-wrap: anywhere }

.fields { display: grid; grid-template-columns: repeat(auto-fit, minmax(10rem, 1fr)); align-items: start; gap: 0.75rem 1.25rem }
.whole-row { grid-column: 1 / -1 }

.is-good { color: var(--good) }
.is-due { color: var(--due) }
.is-planned { color: var(--planned) }
.is-bad { color: var(--bad) }

@media (max-width: 44rem) {
  main { padding-inline: 0.75rem }
}

@media print {
  body { background: none }
  .screen-only { display: none !important }
}
