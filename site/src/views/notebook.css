/* Its height is the map's, and the open leaf scrolls inside it. */
.notebook {
  grid-area: notebook;
  contain: size;
  display: flex;
  flex-direction: column;
  overflow: hidden;
  border: 1px solid var(--rule);
  border-radius: 14px;
  background: var(--sheet);
}

.notebook > :global(*) { flex: none }

.tabs { margin: 0 0.9rem }

.notebook > .leaf { flex: 1; min-height: 0; margin: 0; padding: 0.6rem 0.9rem; overflow-y: auto }

.scoreboard { display: grid; grid-template-columns: auto 1fr; column-gap: 0.7rem; padding: 0.8rem 0.9rem 0.3rem }

.scoreboard p { margin: 0 }

.score { grid-row: span 3; color: var(--primary-text); font: 700 2.7rem / 1 var(--font-heading) }

.verdict { font: italic 700 1.1rem var(--font-heading) }

.progress { color: var(--muted-foreground); font-size: 0.8rem }

@media (max-width: 66rem) {
  .notebook { contain: none }

  .notebook > .leaf { flex: none }
}
