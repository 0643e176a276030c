.lead { margin: 0; color: var(--muted-foreground); font: italic 0.92rem var(--font-heading) }

.errands { margin: 0; padding: 0; list-style: none }

.errands > li { margin: 0; padding: 0.5rem 0 }

.errands > li + li { border-top: 1px solid var(--rule) }

.opener { position: relative; display: block; width: 100%; border-radius: 4px; text-align: start }

.opener:hover .departure { color: var(--primary-text) }

.chevron { position: absolute; top: 0; right: 0; color: var(--muted-foreground) }

[aria-expanded="true"] > .chevron { rotate: 180deg }

.summary { display: grid; grid-template-columns: minmax(0, 1fr) auto; gap: 0.1rem 0.6rem; align-items: baseline; line-height: 1.35 }

.departure { grid-column: 1 / -1; padding-right: 1rem }

small { color: var(--muted-foreground); font-size: 0.8rem }

.homecoming { font-size: 0.8rem; font-weight: 600 }
