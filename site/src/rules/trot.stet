// The beagle's way back to his kennel, once he has run out of scents.
import ./grid { Cell, cell_count }
import ./village { Village }

// The cells after `start` on a way to the kennel with the fewest paces, or none if there's no way.
pub fn shortest_way(village: Village, start: Cell) -> List<Cell>? {
  paces_from = paces_to_kennel(village)
  var way = List<Cell>(), cell = start
  for left in reverse 0..(try paces_from[start]) {
    cell = grid.neighbors(cell)
        .first_where(next => is_open(village, next) and paces_from[next] == left)
      else panic("every cell that was reached is beside a nearer one")
    way.push(cell)
  }

  way
}

fn is_open(village: Village, cell: Cell) -> Bool {
  village.at(cell) is :lawn | :cobbles | :bridge | :kennel
}

// This spreads out from the kennel, a ring at a time. It counts the paces from a door too, since he
// may set off from one, but goes no farther that way.
fn paces_to_kennel(village: Village) -> List<Int?> {
  var paces_from = List<Int?>.filled(cell_count, none)
  var ring: List<Cell> = [village.kennel], paces = 0
  while not ring.is_empty() {
    for cell in ring { paces_from[cell] = paces }
    beyond = ring.filter(cell => is_open(village, cell)).flat_map(grid.neighbors)
    ring = every_cell.filter(cell => paces_from[cell] is none and beyond.has(cell))
    paces += 1
  }

  paces_from
}

const every_cell: List<Cell> = List.filled_by(cell_count, cell => cell)
