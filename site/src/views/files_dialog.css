section { padding-bottom: 1rem; border-bottom: 1px solid var(--border) }
h3 { margin: 0 }
p { margin: 0.15rem 0 0.6rem; font-size: 0.85rem }
