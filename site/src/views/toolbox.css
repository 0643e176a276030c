.toolbox { grid-area: tools; display: grid; grid-template-columns: 1fr 1fr; gap: 0.3rem; align-content: start }

button {
  display: grid;
  justify-items: center;
  justify-content: stretch;
  gap: 0.15rem;
  padding: 0.35rem 0;
  border: 2px solid transparent;
  border-radius: 10px;
  font-size: 0.76rem;
  line-height: 1.2;
}

.tool { background: var(--sheet); box-shadow: 0 0 0 1px var(--rule) }

button:hover:enabled { border-color: var(--rule) }

button.tool[aria-pressed="true"] { border-color: var(--primary); font-weight: 600 }

button:disabled { opacity: 0.35; filter: grayscale(1) }

.picture { display: grid; place-items: center; width: 2.5rem; height: 2.5rem; border-radius: 7px; font-size: 1.4rem }

.hint { grid-column: 1 / -1; margin: 0.3rem 0 0; color: var(--muted-foreground); font: italic 0.92rem / 1.3 var(--font-heading) }

@media (max-width: 66rem) {
  .toolbox { grid-template-columns: repeat(7, minmax(0, 1fr)); gap: 0.25rem }

  button { align-content: center; font-size: 0.68rem; white-space: nowrap }

  .picture { width: 2rem; height: 2rem }

  .hint { text-align: center }
}
