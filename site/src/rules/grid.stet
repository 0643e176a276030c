// The squares that a village is laid out on.

pub const columns = 16
pub const rows = 11
pub const cell_count = columns * rows

// Cells are numbered in reading order.
pub type Cell = Int where 0 <= it < cell_count

pub fn column(cell: Cell) -> Int { cell % columns }

pub fn row(cell: Cell) -> Int { cell / columns }

// Returns none for a square that's off the map.
pub fn cell_at(x: Int, y: Int) -> Cell? {
  if not (0 <= x < columns and 0 <= y < rows) { return none }
  y * columns + x
}

pub fn shifted(cell: Cell, right: Int, down: Int) -> Cell? {
  cell_at(column(cell) + right, row(cell) + down)
}

pub fn neighbors(cell: Cell) -> List<Cell> {
  claim every other: Cell { result.has(other) == (distance(cell, other) == 1) }

  [(0, 1), (1, 0), (-1, 0), (0, -1)].filter_map(((right, down)) => shifted(cell, right, down))
}

// How many paces apart two cells are, with nothing in the way.
pub fn distance(a: Cell, b: Cell) -> Int { (column(a) - column(b)).abs() + (row(a) - row(b)).abs() }

// The cells after `start` on a direct way to `goal`.
pub fn line(start: Cell, goal: Cell) -> List<Cell> {
  var cells = List<Cell>(), cell = start
  while cell != goal {
    (right, down) = (column(goal) - column(cell), row(goal) - row(cell))
    cell += if right.abs() >= down.abs() { right.clamp(-1, 1) } else { down.clamp(-1, 1) * columns }
    cells.push(cell)
  }

  cells
}

expect neighbors(0) == [16, 1]
expect neighbors(31) == [47, 30, 15]
expect cell_at(16, 0) is none and cell_at(15, 10) == 175
expect distance(15, 16) == 16
