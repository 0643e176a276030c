// What helps the player to build: the cursor, and the routes that people will take tomorrow.
import browser
import ../rules/errands { Outing }
import ../rules/grid { Cell }
import ./brush { Brush, midnight }
import ./space { center }

pub fn routes(brush: Brush, outings: [Outing]) {
  brush.pen.set_line_dash([0.001, 0.249])
  for lane, outing in outings {
    offset = (F64(lane) - F64(outings.size - 1) / 2.0) * 0.13
    brush.trace(outing.route.map(cell => (center(cell).x + offset, center(cell).y + offset)))
    brush.faintly(0.6, () => brush.stroke(0.13, midnight))
    brush.stroke(0.095, outing.resident.color)
  }

  brush.pen.set_line_dash(List<F64>())
}

pub fn cursor(brush: Brush, cell: Cell) {
  brush.pen.begin_path()
  brush.pen.round_rect(center(cell).x - 0.5, center(cell).y - 0.5, 1, 1, [0.14])
  brush.faintly(0.18, () => brush.fill("#ffffff"))
  brush.faintly(0.4, () => brush.stroke(0.08, midnight))
  brush.stroke(0.04, "#ffffff")
}
