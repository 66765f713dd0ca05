.racks { display: grid; gap: 0.75rem }

.is-target { outline: 3px solid var(--foreground); outline-offset: -3px }

header { display: flex; align-items: center; gap: 0.5rem; min-height: 2rem }
h3 { margin: 0.6rem 0 0.3rem; color: var(--muted-foreground); font-size: 0.78rem }
p { margin: 0.25rem 0 0; font-size: 0.85rem }

/* A beam is drawn under each row of tires. */
.shelf {
  display: grid;
  grid-template-columns: repeat(auto-fill, 64px);
  grid-auto-rows: 96px;
  justify-content: space-evenly;
  gap: 12px 4px;
  padding-bottom: 6px;
  background: repeating-linear-gradient(#0000 0 96px, #cf9400 96px 101px, #0000 101px 108px);
}

@media (min-width: 44.01rem) {
  .racks { position: sticky; top: 1rem; max-height: calc(100dvh - 2rem); overflow-y: auto }
}
