.help { width: min(38rem, 94vw) }

header { display: flex; align-items: center; justify-content: space-between; gap: 1rem }

h2 { margin: 0; font: italic 700 1.4rem var(--font-heading) }

h3 { margin: 0.7rem 0 0.1rem; color: var(--primary-text); font: 700 1.05rem var(--font-heading) }

p { margin: 0; font-size: 0.9rem }
