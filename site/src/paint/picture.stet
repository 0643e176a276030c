// Puts the layers of the picture together.
import browser
import ../rules/grid
import ../rules/village { Village }
import ./brush { Brush }
import ./buildings
import ./cues
import ./figures
import ./ground
import ./names
import ./plans
import ./ribbons
import ./scene { Scene }
import ./space { center }
import ./weather

// The ground takes thousands of strokes, so it's kept on a second canvas until the village changes.
pub type Easel { front: Brush, backdrop: Brush }

// This isn't a field of Easel, since it has to be forgotten when the browser gives a canvas back.
// That's heard by a listener, which can change a var but not the Easel that the frames are using.
var backdrop_shows: Village? = none

pub fn Easel.on(canvas: HTMLCanvasElement) -> Easel? {
  spare = try document.create_element("canvas").as<HTMLCanvasElement>()
  Easel { front: try layer_on(canvas), backdrop: try layer_on(spare) }
}

fn layer_on(canvas: HTMLCanvasElement) -> Brush? {
  Brush.on(canvas, space.width, space.height, space.pixels_per_unit, _ => @backdrop_shows = none)
}

pub fn Easel.draw(self, scene: Scene) {
  if picture.backdrop_shows != scene.village {
    ground.draw(@backdrop, scene.village)
    picture.backdrop_shows = scene.village
  }

  @front.pen.draw_image(@backdrop.pen.canvas, 0, 0, space.width, space.height)
  draw_ripples(@front, scene)
  weather.darkness(@front, scene)
  draw_glows(@front, scene)
  draw_trails(@front, scene)
  cues.paw_prints(@front, scene)
  if scene.cursor is some(cell) { plans.cursor(@front, cell) }
  for row in 0..grid.rows { draw_row(@front, scene, row) }
  names.draw(@front, scene)
  cues.clue(@front, scene)
  weather.sky(@front, scene)
  cues.thoughts(@front, scene)
}

fn draw_ripples(brush: Brush, scene: Scene) {
  for cell in 0..grid.cell_count {
    if scene.village.at(cell) != :stream { continue }
    brush.at(center(cell), () => ground.ripples(brush, cell, scene.seconds))
  }
}

// Once the village has changed, yesterday's trails matter less than tomorrow's routes.
fn draw_trails(brush: Brush, scene: Scene) {
  if not scene.is_changed_since_round { return ribbons.draw(brush, scene) }

  // A ribbon in an outer lane overhangs the cell where it ends, so the changed cells are masked.
  changed = scene.village.differences(scene.round.day.village)
  brush.around(changed, () => brush.faintly(0.3, () => ribbons.draw(brush, scene)))
  plans.routes(brush, scene.planned)
}

// To a nose, each source glows with its own scent.
fn draw_glows(brush: Brush, scene: Scene) {
  for cell in 0..grid.cell_count {
    :door(source) = scene.village.at(cell) else continue
    radius = 1.35 + (scene.seconds * 1.5 + F64(cell)).sin() * 0.1
    brush.faintly(
      scene.nose_at(center(cell)) * 0.75,
      () => brush.glow(center(cell), radius, source.color),
    )
  }
}

// Rows are drawn from the back, so that people pass behind roofs and trees.
fn draw_row(brush: Brush, scene: Scene, row: Int) {
  figures.draw_residents(brush, scene, row)
  for cell in row * grid.columns..(row + 1) * grid.columns {
    tile = scene.village.at(cell)
    if tile != :tree and not tile.is_building() { continue }
    shaded = brush.shaded(scene.shade_at(center(cell)) * (if tile == :tree { 1.0 } else { 0.6 }))
    shaded.at(center(cell), () => buildings.draw(shaded, tile, cell, scene.night()))
  }

  figures.draw_beagle(brush, scene, row)
}
