// Where things are in the picture. A cell is one unit wide, and there's a margin round the map.
import ../rules/grid { Cell }

// style.css gives the canvas the same shape, by --map-ratio.
pub const width = 17.0
pub const height = 12.1
pub const left_margin = 0.5
pub const top_margin = 0.75
pub const pixels_per_unit = 90.0

pub data Point { x: F64, y: F64 }

pub fn Point.moved(self, right: F64, down: F64) -> Point { Point { x: @x + right, y: @y + down } }

pub fn Point.toward(self, other: Point, share: F64) -> Point {
  @moved((other.x - @x) * share, (other.y - @y) * share)
}

pub fn Point.distance_to(self, other: Point) -> F64 { (other.x - @x).hypot(other.y - @y) }

pub fn center(cell: Cell) -> Point {
  Point { x: left_margin + F64(grid.column(cell)) + 0.5, y: top_margin + F64(grid.row(cell)) + 0.5 }
}

// A point on a path through `cell` that rounds the corner. `share` runs from one edge to the other.
pub fn along(from: Cell, cell: Cell, to: Cell, share: F64) -> Point {
  middle = center(cell)
  entering = middle.toward(center(from), (1.0 - share) / 2.0)
  entering.toward(middle.toward(center(to), share / 2.0), share)
}

// The cell that's these shares of the way across the picture and down it.
pub fn cell_under(across: F64, down: F64) -> Cell? {
  x = try (across * width - left_margin).floor().to_int()
  y = try (down * height - top_margin).floor().to_int()
  grid.cell_at(x, y)
}

// A number from -1 to 1 that looks random, but is the same in every frame.
pub fn jitter(seed: Int, salt: Int) -> F64 {
  wide = (F64(seed) * 12.9898 + F64(salt) * 78.233 + 1.0).sin() * 43758.5453
  (wide - wide.floor()) * 2.0 - 1.0
}

test "the pointer finds each cell at its center" {
  cell = each(0..grid.cell_count)
  expect cell_under(center(cell).x / width, center(cell).y / height) == cell
}

expect cell_under(0.01, 0.5) is none and cell_under(0.5, 0.99) is none
