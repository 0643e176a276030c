/* The row never wraps, since that would move the map under a stroke. */
.controls { container-type: inline-size; position: relative; display: flex; align-items: center; gap: 0.25rem }

.play { min-width: 9.5rem }

.time {
  margin: 0 0.5rem 0 auto;
  font: italic 700 1.1rem var(--font-heading);
  font-variant-numeric: tabular-nums;
}

.nose[aria-pressed="true"] { border-color: #b388ff; background: #2a2356; color: #ffe9a8 }

/* Where room is short, the buttons for speed keep only their icons. */
@container (max-width: 42rem) {
  .ghost { gap: 0; padding-inline: 0.55rem; font-size: 0 }

  .ghost :global(svg) { width: 1.1rem; height: 1.1rem }
}

/* On a phone, the time moves on to the map's top margin. */
@container (max-width: 32rem) {
  button { padding-inline: 0.55rem; font-size: 0.82rem }

  .play { flex: 1; min-width: 0 }

  .time { position: absolute; top: calc(100% + 0.5rem); left: 0.9rem; color: white; font-size: 0.8rem }
}
