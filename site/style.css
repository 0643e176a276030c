@import "stet/look";

@palette { color: #b4561f; gray: warm }

:root {
  --radius: 10px;
  --font-heading: "Iowan Old Style", "Palatino Linotype", Palatino, Georgia, serif;
  --paper: light-dark(#f7f0e1, #1c1922);
  --sheet: light-dark(#fffcf4, #282430);
  --rule: light-dark(#e4d8bf, #3d3747);

  /* The picture's width over its height, which are in src/paint/space.stet. */
  --map-ratio: 17 / 12.1;
}

html, body { background: var(--paper) }

/* The page is as wide as it can be while the whole map still fits in the window. */
.page {
  max-width: max(70rem, calc((100dvh - 9.5rem) * var(--map-ratio) + 32.5rem));
  margin: 0 auto;
  padding: 0.6rem 1rem 0.75rem;
}

.page > header { display: flex; flex-wrap: wrap; align-items: center; gap: 0.25rem 0.5rem; margin-bottom: 0.6rem }

h1 { margin: 0 auto 0 0; font: italic 700 1.7rem / 1.3 var(--font-heading) }

main { display: grid; min-height: 39rem; grid-template: "tools stage notebook" auto / 8.5rem minmax(0, 1fr) 20rem; gap: 1rem }

/* The map is as wide as the stage, so this limit keeps all of its height in the window. */
.stage {
  --widest: calc((100svh - 1rem) * var(--map-ratio));
  grid-area: stage;
  justify-self: center;
  width: 100%;
  max-width: var(--widest);
  display: grid;
  grid-template-columns: minmax(0, 1fr);
  gap: 0.5rem;
  align-content: start;
}

#map {
  display: block;
  width: 100%;
  aspect-ratio: var(--map-ratio);
  border-radius: 14px;
  background: #7fae5c;
  cursor: pointer;
  touch-action: pinch-zoom;
  box-shadow: 0 6px 22px rgb(50 35 10 / 0.22);
}

.swatch {
  display: inline-block;
  width: 0.95em;
  height: 0.7em;
  margin-right: 0.35em;
  border-radius: 0.6em 0.1em;
  box-shadow: 0 0 0 1px rgb(0 0 0 / 0.2);
}

.aside { margin: 0.2rem 0 0.6rem; font: 1.05rem / 1.45 var(--font-heading) }

/* The note at the top of the notebook, which says whose village this is. */
.brief { padding: 0.7rem 0.9rem; background: light-dark(#fbe9c0, #453823); font-size: 0.86rem; line-height: 1.35 }

.brief.solved { background: light-dark(#dcefc4, #2b4429) }

.brief h2 { margin: 0; font: italic 700 1.15rem var(--font-heading) }

.brief p { margin: 0.25rem 0 0.45rem }

.brief footer { display: flex; align-items: center; justify-content: space-between }

.brief button { background: var(--sheet) }

@media (max-width: 66rem) {
  .page { padding: 0.5rem }

  main { grid-template: "stage" "tools" "notebook" / minmax(0, 1fr); gap: 0.6rem }

  /* A finger on the map builds, so it needs a strip elsewhere to scroll from. That's 44 pixels, and
     a few more since a touch snaps to the map. It's at the sides, unless there's ample room above
     and below. */
  .stage { max-width: max(min(100% - 2 * 48px, var(--widest)), (100svh - 2 * 96px) * var(--map-ratio)) }
}

@media (max-width: 44rem) {
  h1 { flex-basis: 100%; font-size: 1.45rem; text-align: center }

  .page > header { justify-content: center; gap: 0; margin-bottom: 0.2rem }

  .page > header > button { padding-inline: 0.45rem; font-size: 0.8rem }
}
