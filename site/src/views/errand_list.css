.errands { margin: 0; padding: 0; list-style: none }

.errands > li { margin: 0; padding: 0.5rem 0 }

.errands > li + li { border-top: 1px solid var(--rule) }

.summary { display: grid; grid-template-columns: minmax(0, 1fr) auto; gap: 0.1rem 0.6rem; align-items: baseline; line-height: 1.35 }

.departure { grid-column: 1 / -1 }

small { color: var(--muted-foreground); font-size: 0.8rem }

.homecoming { font-size: 0.8rem; font-weight: 600 }
