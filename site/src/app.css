.top-bar {
  display: flex;
  flex-wrap: wrap;
  align-items: center;
  gap: 0.25rem 2rem;
  padding: 0.5rem 1.25rem;
  color: #f6f3ec;
  background: #1e1d1b;
  border-bottom: 5px solid;
  border-image: repeating-linear-gradient(-45deg, var(--yellow) 0 12px, #1e1d1b 12px 24px) 5;
}

h1 {
  display: flex;
  align-items: center;
  gap: 0.5rem;
  margin: 0;
  color: var(--yellow);
  font-size: 1.2rem;
  font-weight: 800;
  letter-spacing: 0.06em;
  text-transform: uppercase;
}

.tools { display: flex; gap: 0.25rem; margin-left: auto }
.alert { margin-bottom: 1rem }

.screens { border: 0; box-shadow: none }
.steps-left { padding: 0 0.45rem; color: #fff; background: #1763d1; border-radius: 1rem; font-size: 0.78rem; font-weight: 700 }

@media (max-width: 52rem) {
  .top-bar { column-gap: 0.5rem; padding-inline: 0.75rem }
  .screens { order: 1; width: 100% }
}
