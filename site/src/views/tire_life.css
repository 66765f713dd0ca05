.panel { --background: var(--panel); padding: 1rem 1.25rem }
.link { color: inherit; font-weight: 600 }
p { margin: 0 }

.life { display: flex; min-width: 6rem; height: 10px }
.on-front { background: var(--yellow) }
.on-rear { background: light-dark(#45433f, #a39f97) }

.legend { display: flex; align-items: center; gap: 0.35rem; font-size: 0.85rem }
.legend span { width: 1rem; height: 10px; margin-left: 0.5rem }

/* With the usual padding, the last columns would be off a laptop's screen. */
@media (min-width: 44rem) {
  .panel :global(:is(th, td)) { padding-inline: 0.4rem }
}

@media (max-width: 44rem) {
  .legend { display: none }
}
