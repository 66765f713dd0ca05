.board {
  display: grid;
  grid-template-columns: minmax(0, 1fr) 15.5rem;
  align-items: start;
  gap: 1rem;
}

.fleet > header {
  display: flex;
  flex-wrap: wrap;
  align-items: center;
  justify-content: space-between;
  gap: 0.5rem 1rem;
  margin-bottom: 0.75rem;
}

.trucks {
  display: grid;
  grid-template-columns: repeat(auto-fill, minmax(min(19rem, 100%), 1fr));
  gap: 0.75rem;
}

.summary { display: flex; flex-wrap: wrap; gap: 0 1.25rem; margin: 0; padding: 0; list-style: none }
.summary li { margin: 0 }
.summary b { font-size: 1.5rem; font-weight: 800 }

@media (max-width: 44rem) {
  .board { grid-template-columns: minmax(0, 1fr) }
}
