.board {
  display: grid;
  grid-template-columns: minmax(0, 1fr) 15.5rem;
  align-items: start;
  gap: 1rem;
}

.fleet > header {
  display: flex;
  flex-wrap: wrap;
  align-items: center;
  justify-content: space-between;
  gap: 0.5rem 1rem;
}

.on-floor { background: var(--panel); box-shadow: 0 0 0 1px var(--border) }
.how-to { margin: 0.15rem 0 0.6rem; font-size: 0.85rem }

.trucks {
  display: grid;
  grid-template-columns: repeat(auto-fill, minmax(min(19rem, 100%), 1fr));
  gap: 0.75rem;
}

.add-truck { height: auto; min-height: 5rem; background: none; border: 2px dashed var(--input); border-radius: 12px; box-shadow: none }

.summary { display: flex; flex-wrap: wrap; gap: 0 1.25rem; margin: 0; padding: 0; list-style: none }
.summary li { margin: 0 }
.summary b { font-size: 1.5rem; font-weight: 800 }

.prompt {
  position: fixed;
  z-index: 10;
  inset: auto 0 1rem;
  display: flex;
  align-items: center;
  gap: 1rem;
  width: fit-content;
  margin-inline: auto;
  padding: 0.6rem 0.75rem 0.6rem 1.1rem;
  color: #fff;
  background: #1e1d1b;
  border-radius: 12px;
  box-shadow: 0 0 0 2px var(--yellow), 0 10px 30px #0006;
}

@media (max-width: 44rem) {
  .board { grid-template-columns: minmax(0, 1fr) }
  .summary { display: grid; grid-template-columns: 1fr 1fr; width: 100% }
  .how-to { margin-top: 0.6rem }
}
