.details { display: grid; gap: 1.25rem }
header { display: flex; align-items: start; justify-content: space-between }
header h2 { font-size: 1.6rem; font-weight: 800; overflow-wrap: anywhere }
.former { overflow-wrap: anywhere }

dl { display: block; margin: 0 }
.fact { display: flex; align-items: baseline; justify-content: space-between; gap: 1rem; padding: 0.45rem 0; border-bottom: 1px solid var(--border) }
dt { flex: none; color: var(--muted-foreground); font-weight: 400 }
.fact :global(dd) { margin: 0; font-weight: 600; text-align: right }
