.controls { display: flex; flex-wrap: wrap; align-items: center; gap: 0.25rem }

.play { min-width: 9.5rem }

.time {
  margin: 0 0.5rem 0 auto;
  font: italic 700 1.1rem var(--font-heading);
  font-variant-numeric: tabular-nums;
}

.nose[aria-pressed="true"] { border-color: #b388ff; background: #2a2356; color: #ffe9a8 }
