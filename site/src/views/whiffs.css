/* It has room for all ten scents, so that the diary above it keeps still. */
.whiffs { min-height: 9.2rem; line-height: 1.2; padding: 0.5rem 0.9rem; background: #231d48; color: #efeaff; font-size: 0.78rem }

h2 { margin: 0 0 0.3rem; color: inherit; font: italic 700 1rem var(--font-heading) }

p { margin: 0; color: #b9b1dd }

ul { display: grid; grid-template-columns: 1fr 1fr; gap: 0.15rem 1rem; margin: 0; padding: 0 }

li { display: grid; grid-template-columns: 1fr auto; margin: 0 }

i { grid-column: 1 / -1; height: 4px; border-radius: 2px }

.traced { opacity: 0.55 }
