// The small pictures beside the map: one for each tool, and the beagle's portrait.
import browser
import ../rules/tile { Tile }
import ../rules/tools { Tool }
import ../rules/village { Village }
import ./beagle
import ./brush { Brush }
import ./buildings
import ./ground

// Each picture is one unit square.
pub fn show_portrait(canvas: HTMLCanvasElement) {
  _ = Brush.on(canvas, 1.0, 1.0, 360.0, draw_portrait)
}

pub fn show_tool(canvas: HTMLCanvasElement, tool: Tool) {
  tile = tool.tile(Village(0)) else return
  _ = Brush.on(canvas, 1.0, 1.0, 96.0, brush => draw_tile(brush, tile))
}

fn draw_portrait(brush: Brush) {
  brush.pen.translate(0.5, 0.5)
  brush.dot(0.0, 0.0, 0.5, "#a3cc74")
  brush.pen.translate(-0.05, 0.25)
  beagle.draw(brush, :waiting, 0.0)
}

fn draw_tile(brush: Brush, tile: Tile) {
  brush.pen.translate(0.5, 0.5)
  match tile {
    :lawn => ground.lawn(brush, 0)
    :cobbles => {
      brush.box(-0.5, -0.5, 1.0, 1.0, ground.mortar)
      ground.cobbles(brush, 0)
    }
    :stream => {
      brush.box(-0.5, -0.5, 1.0, 1.0, ground.shallows)
      for cell in 0..2 { ground.ripples(brush, cell, 1.0) }
    }
    else => {
      brush.pen.scale(0.8, 0.8)
      brush.pen.translate(0, if tile is :door(_) { 0.16 } else { 0.08 })
      buildings.draw(brush, tile, 1, 0.0)
    }
  }
}
