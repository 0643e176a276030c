// The small pictures beside the map: one for each tool, and the beagle's portrait.
import browser
import ../rules/tools { Tool }
import ../rules/village { Village }
import ./beagle
import ./brush { Brush }
import ./buildings
import ./ground

// The canvas becomes one unit square, with the origin at its center.
fn brush_for(canvas: HTMLCanvasElement, pixels: Int) -> Brush? {
  canvas.width = pixels
  canvas.height = pixels
  pen = try canvas.get_context("2d")
  pen.scale(pixels, pixels)
  pen.translate(0.5, 0.5)
  Brush { pen }
}

// These two draw their pictures again if the browser loses the canvas, since it comes back blank.
pub fn show_portrait(canvas: HTMLCanvasElement) {
  draw_portrait(canvas)
  canvas.on_contextrestored(_ => draw_portrait(canvas))
}

pub fn show_tool(canvas: HTMLCanvasElement, tool: Tool) {
  draw_tool(canvas, tool)
  canvas.on_contextrestored(_ => draw_tool(canvas, tool))
}

fn draw_portrait(canvas: HTMLCanvasElement) {
  brush = brush_for(canvas, 360) else return
  brush.dot(0.0, 0.0, 0.5, "#a3cc74")
  brush.pen.translate(-0.05, 0.25)
  beagle.draw(brush, :waiting, 0.0)
}

fn draw_tool(canvas: HTMLCanvasElement, tool: Tool) {
  tile = tool.tile(Village(0)) else return
  brush = brush_for(canvas, 96) else return
  match tile {
    :lawn => ground.lawn(brush, 0)
    :cobbles => {
      brush.box(-0.5, -0.5, 1.0, 1.0, ground.mortar)
      ground.cobbles(brush, 0)
    }
    :stream => {
      brush.box(-0.5, -0.5, 1.0, 1.0, ground.shallows)
      for cell in 0..2 { ground.ripples(brush, cell, 1.0) }
    }
    else => {
      brush.pen.scale(0.8, 0.8)
      brush.pen.translate(0, if tile is :door(_) { 0.16 } else { 0.08 })
      buildings.draw(brush, tile, 1, 0.0)
    }
  }
}
