.job-card {
  max-width: 52rem;
  margin-inline: auto;
  padding: clamp(1rem, 3vw, 2rem);
}

header { display: flex; flex-wrap: wrap; align-items: center; justify-content: space-between; gap: 0.75rem }
.job-card header h2 { font-size: 1.6rem }
.kind { font-size: 0.8rem; font-weight: 700; letter-spacing: 0.06em; text-transform: uppercase }
.job-card .replaces { color: var(--bad); font-weight: 700 }
h3 { margin: 1.5rem 0 0; padding-bottom: 0.3rem; border-bottom: 2px solid; font-size: 1.1rem; font-weight: 800 }
ol { margin: 0; padding: 0 }
p { margin: 0 }

.leftovers { margin-top: 1rem; padding: 0.75rem 1rem; color: var(--bad); border: 2px solid; border-radius: 8px }
.leftovers ul { margin: 0.25rem 0 0 }

.line {
  display: grid;
  grid-template-columns: 1.75rem 1fr auto;
  align-items: center;
  gap: 0.75rem;
  margin: 0;
  padding: 0.55rem 0;
  border-bottom: 1px solid var(--border);
}

.line button { width: 5.25rem }
.count { font-size: 1.2rem; font-weight: 800; text-align: right }
.note { font-size: 0.82rem }
.verb { color: var(--bad) }
.is-fitting { color: var(--good) }
.is-done .order { opacity: 0.6; text-decoration: line-through }
.stands { display: flex; align-items: center; gap: 0.5rem; margin-top: 0.6rem; font-weight: 600 }

.reminder { margin-top: 1.5rem; font-weight: 600 }
.tick-box, footer { display: none }

@media print {
  .job-card { max-width: none; padding: 0; border: 0 }
  section { break-inside: avoid }
  .tick-box { display: grid; place-items: center; width: 1.5rem; height: 1.5rem; border: 2px solid }
  footer { display: flex; gap: 2rem; margin-top: 4rem }
  footer span { flex: 1; border-top: 1px solid }
}
