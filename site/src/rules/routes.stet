// How a resident gets from one door to another.
import ./grid { Cell }
import ./village { Village }

data Way { cell: Cell, from: Cell, effort: Int }

fn is_easier(a: Way, b: Way) -> Bool { (a.effort, a.cell, a.from) < (b.effort, b.cell, b.from) }

// The cells after `start` on the route that takes least effort, or none if there's no way through.
// It goes round trees and other people's buildings.
pub fn easiest(village: Village, start: Cell, goal: Cell) -> List<Cell>? {
  var came_from = Map<Cell, Cell>()
  var frontier = Heap<Way>()
  frontier.push(Way { cell: start, from: start, effort: 0 }, is_easier)

  while not came_from.has(goal) {
    way = try frontier.pop(is_easier)
    if came_from.has(way.cell) { continue }
    came_from[way.cell] = way.from
    for cell in grid.neighbors(way.cell) {
      tile = village.at(cell)
      if tile == :tree or (tile.is_building() and cell != goal) { continue }
      effort = way.effort + tile.ground().effort
      frontier.push(Way { cell, from: way.cell, effort }, is_easier)
    }
  }

  retrace(came_from, start, goal)
}

fn retrace(came_from: Map<Cell, Cell>, start: Cell, goal: Cell) -> List<Cell> {
  var route = List<Cell>(), cell = goal
  while cell != start {
    route.push(cell)
    cell = came_from.get(cell) else panic("every cell that was reached came from another")
  }

  route.reversed()
}
