.chart { display: grid; grid-auto-columns: minmax(0, 1fr); grid-auto-flow: column; margin: 0.75rem 0 0; padding: 0 }
li { display: flex; flex-direction: column; align-items: center; justify-content: end; height: 172px; margin: 0 }

.pile { display: grid; grid-auto-rows: minmax(0, 1fr); width: min(3.25rem, 76%) }

.pile div {
  height: 92%;
  background: repeating-linear-gradient(100deg, light-dark(#2a2927, #8d8982) 0 5px, #5c5a56 5px 7px);
  border-radius: 5px;
}

small {
  align-self: stretch;
  padding-top: 0.25rem;
  color: var(--muted-foreground);
  border-top: 3px solid #cf9400;
  font-size: clamp(0.6rem, 2.4vw, 0.8rem);
  text-align: center;
}
