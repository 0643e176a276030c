#planner { display: grid; gap: 0.45rem; margin-top: 0.45rem; padding: 0.6rem; border-radius: 10px; background: var(--paper); font-size: 0.86rem; scroll-margin: 0.6rem }

label { display: flex; align-items: center; gap: 0.6rem; margin: 0 }

select { width: auto; background-color: var(--sheet) }

.calls { gap: 0.25rem; min-height: 0 }

.calls > :global(li) { padding: 0.1rem 0.2rem; background: var(--sheet) }

.call { flex: 1; display: flex; align-items: center; justify-content: space-between }

footer { display: flex; align-items: center; justify-content: space-between; gap: 0.5rem }
