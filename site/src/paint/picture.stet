// Puts the layers of the picture together.
import browser
import ../rules/village { Village }
import ./brush { Brush }
import ./buildings
import ../rules/grid
import ./ground
import ./space { center }

// The ground takes thousands of strokes, so it's kept on a second canvas until the village changes.
pub type Easel { front: Brush, backdrop: Brush, backdrop_shows: Village? = none }

pub fn Easel.on(canvas: HTMLCanvasElement) -> Easel? {
  spare = try document.create_element("canvas").as<HTMLCanvasElement>()
  Easel { front: try brush_for(canvas), backdrop: try brush_for(spare) }
}

fn brush_for(canvas: HTMLCanvasElement) -> Brush? {
  canvas.width = try (space.width * space.pixels_per_unit).to_int()
  canvas.height = try (space.height * space.pixels_per_unit).to_int()
  pen = try canvas.get_context("2d")
  pen.scale(space.pixels_per_unit, space.pixels_per_unit)
  Brush { pen }
}

pub fn Easel.draw(edit self, village: Village) {
  if @backdrop_shows != village {
    ground.draw(@backdrop, village)
    @backdrop_shows = village
  }

  @front.pen.draw_image(@backdrop.pen.canvas, 0, 0, space.width, space.height)
  for cell in 0..grid.cell_count {
    @front.at(center(cell), () => buildings.draw(@front, village.at(cell), cell, 0.0))
  }
}
