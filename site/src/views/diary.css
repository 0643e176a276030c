ol, ul { margin: 0; padding: 0; list-style: none }

.chapters li {
  display: grid;
  grid-template-columns: auto 1fr auto;
  gap: 0.25rem;
  align-items: baseline;
  margin: 0;
  padding: 0.35rem 0;
  border-bottom: 1px dashed var(--rule);
  line-height: 1.25;
}

.chapters p { margin: 0; font: 1rem / 1.25 var(--font-heading) }

.chapters small { color: var(--muted-foreground); font-size: 0.76rem }

.chapters .lost p { color: var(--muted-foreground); font-style: italic }

.trot { margin: 0.5rem 0; font: 1rem / 1.25 var(--font-heading) }

.missed { margin: 0.5rem 0; padding: 0.4rem 0.6rem; border-radius: 8px; background: var(--paper); font-size: 0.82rem }

.portrait { display: block; width: 9rem; height: 9rem; margin: 0.4rem auto 0.8rem }
