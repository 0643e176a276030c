// The lawns, streams, cobbles and bridges.
import browser
import ../rules/grid { Cell }
import ../rules/tile { Tile }
import ../rules/village { Village }
import ./brush { Brush, mix }
import ./space { center, jitter }

pub const mortar = "#a59c8b"
pub const shallows = "#62b4d0"

pub fn draw(brush: Brush, village: Village) {
  brush.box(0.0, 0.0, space.width, space.height, "#7fae5c", round: 0.0)
  for cell in 0..grid.cell_count { brush.at(center(cell), () => lawn(brush, cell)) }

  for (width, color) in [(1.0, "#d9cf9a"), (0.86, shallows), (0.52, "#54a5c9")] {
    patches(brush, village, [:stream, :bridge], width, color)
  }

  patches(brush, village, [:cobbles], 0.98, mortar)
  for cell in 0..grid.cell_count {
    brush.at(center(cell), () => match village.at(cell) {
      :cobbles => cobbles(brush, cell)
      :bridge => bridge(brush, spans_sideways(village, cell))
      else => {}
    })
  }
}

pub fn lawn(brush: Brush, cell: Cell) {
  is_light = (grid.column(cell) + grid.row(cell)) % 2 == 0
  brush.box(-0.5, -0.5, 1.0, 1.0, if is_light { "#a3cc74" } else { "#9cc66e" }, round: 0.0)
  for tuft in 0..3 {
    (x, y) = (jitter(cell, tuft) * 0.38, jitter(cell, tuft + 10) * 0.36)
    brush.line([(x - 0.04, y - 0.05), (x, y), (x + 0.03, y - 0.07)], 0.018, "#83b259")
  }

  if jitter(cell, 20) > 0.45 {
    (x, y) = (jitter(cell, 21) * 0.36, jitter(cell, 22) * 0.36)
    brush.dot(x, y, 0.042, if cell % 3 == 0 { "#f9d3e0" } else { "#fffbea" })
    brush.dot(x, y, 0.017, "#f0b93c")
  }
}

// Paints the cells that have these tiles as rounded patches, which run into each other.
fn patches(brush: Brush, village: Village, tiles: [Tile], width: F64, color: Str) {
  for cell in 0..grid.cell_count {
    if not tiles.has(village.at(cell)) { continue }
    (x, y) = (center(cell).x, center(cell).y)
    round = if village.at(cell) == :cobbles { 0.16 } else { width / 2.0 }
    for (right, down) in [(0, 0), (1, 0), (0, 1), (1, 1), (-1, 0), (0, -1)] {
      corners = [(right, 0), (0, down), (right, down)]
      if not corners.all(((dx, dy)) => continues(village, tiles, cell, dx, dy)) { continue }
      reach = if grid.shifted(cell, right, down) is none { 2.0 } else { 1.0 }
      (across, along) = (F64(right) * reach, F64(down) * reach)
      (left, top) = (x + min(across, 0.0) - width / 2.0, y + min(along, 0.0) - width / 2.0)
      brush.box(left, top, width + across.abs(), width + along.abs(), color, round: round)
    }
  }
}

// A patch that heads straight for the edge of the map goes on past it.
fn continues(village: Village, tiles: [Tile], cell: Cell, right: Int, down: Int) -> Bool {
  if grid.shifted(cell, right, down) is some(next) { return tiles.has(village.at(next)) }
  grid.shifted(cell, -right, -down) is some(previous) and tiles.has(village.at(previous))
}

pub fn cobbles(brush: Brush, cell: Cell) {
  for stone in 0..16 {
    x = F64(stone % 4) * 0.24 - 0.46 + jitter(cell, stone) * 0.018
    y = F64(stone / 4) * 0.24 - 0.455 + jitter(cell, stone + 20) * 0.018
    color = mix("#c4bcab", "#e2dbcb", jitter(cell, stone + 40).abs())
    brush.box(x, y, 0.2, 0.19, color, round: 0.07)
  }
}

fn spans_sideways(village: Village, cell: Cell) -> Bool {
  wet = grid.neighbors(cell).filter(other => village.at(other) == :stream)
  wet.count(other => grid.column(other) == grid.column(cell)) * 2 >= wet.size
}

fn bridge(brush: Brush, is_sideways: Bool) {
  if not is_sideways { brush.pen.transform(0, 1, 1, 0, 0, 0) }
  brush.faintly(0.25, () => brush.box(-0.44, 0.4, 0.88, 0.2, "#17405c", round: 0.1))
  brush.box(-0.53, -0.46, 1.06, 0.92, mortar)
  cobbles(brush, 0)
  for y in [-0.52, 0.37] {
    brush.box(-0.56, y + 0.04, 1.12, 0.12, "#857a69", round: 0.05)
    brush.box(-0.56, y, 1.12, 0.11, "#ede5d3", round: 0.05)
  }
}

pub fn ripples(brush: Brush, cell: Cell, seconds: F64) {
  for ripple in 0..2 {
    phase = seconds * 1.2 + jitter(cell, ripple) * 3.0
    (x, y) = (jitter(cell, ripple + 2) * 0.15 + phase.cos() * 0.04, F64(ripple) * 0.4 - 0.2)
    brush.faintly(0.35 + phase.sin() * 0.3, () => {
      brush.line(
        [(x - 0.09, y), (x - 0.03, y + 0.02), (x + 0.03, y), (x + 0.09, y + 0.02)],
        0.025,
        "#e8f8ff",
      )
    })
  }
}
