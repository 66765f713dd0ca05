form { display: grid; grid-template-columns: repeat(2, minmax(0, 1fr)); gap: 0.75rem; margin-block: 0.5rem 0.75rem }
form > * { align-self: end; margin: 0; width: 100% }
li small { display: block; white-space: normal }
