// The small picture on a tool's button.
import browser
import ../rules/tools { Tool }
import ../rules/village { Village }
import ./brush { Brush }
import ./buildings
import ./ground

const pixels = 96

pub fn draw(canvas: HTMLCanvasElement, tool: Tool) {
  tile = tool.tile(Village(0)) else return
  canvas.width = pixels
  canvas.height = pixels
  pen = canvas.get_context("2d") else return
  pen.scale(pixels, pixels)
  pen.translate(0.5, 0.5)

  brush = Brush { pen }
  match tile {
    :lawn => ground.lawn(brush, 0)
    :cobbles => {
      brush.box(-0.5, -0.5, 1.0, 1.0, ground.mortar)
      ground.cobbles(brush, 0)
    }
    :stream => {
      brush.box(-0.5, -0.5, 1.0, 1.0, ground.shallows)
      for cell in 0..2 { ground.ripples(brush, cell, 1.0) }
    }
    else => {
      pen.scale(0.8, 0.8)
      pen.translate(0, if tile is :door(_) { 0.33 } else { 0.16 })
      buildings.draw(brush, tile, 1, 0.0)
    }
  }
}
