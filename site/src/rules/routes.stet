// How a resident gets from one door to another.
import ./grid { Cell }
import ./village { Village }

data Way { cell: Cell, from: Cell, effort: Int }

fn is_easier(a: Way, b: Way) -> Bool { (a.effort, a.cell, a.from) < (b.effort, b.cell, b.from) }

spec fn is_end_or_outdoors(village: Village, start: Cell, goal: Cell, cell: Cell) -> Bool {
  cell == start or cell == goal or not village.at(cell).is_building()
}

spec fn Way.keeps_outside(self, village: Village, start: Cell, goal: Cell) -> Bool {
  is_end_or_outdoors(village, start, goal, @cell)
    and is_end_or_outdoors(village, start, goal, @from)
}

// The cells after `start` on the route that takes least effort, or none if there's no way through.
// It goes round trees and other people's buildings.
pub fn easiest(village: Village, start: Cell, goal: Cell) -> List<Cell>? {
  claim if start == goal { result is some(route) and route.is_empty() }
  claim if result is some(route) {
    (start == goal or route.last() == goal)
      and every cell in route { cell == goal or not village.at(cell).is_building() }
  }

  var came_from = Map<Cell, Cell>()
  var frontier = Heap<Way>()
  frontier.push(Way { cell: start, from: start, effort: 0 }, is_easier)

  while not came_from.has(goal) {
    invariant every way in frontier.items() { way.keeps_outside(village, start, goal) }
    invariant every _, from in came_from { is_end_or_outdoors(village, start, goal, from) }
    invariant start != goal
      or came_from.has(goal)
      or frontier.items() == [Way { cell: start, from: start, effort: 0 }]

    way = try frontier.pop(is_easier)
    if came_from.has(way.cell) { continue }
    came_from[way.cell] = way.from
    for cell in grid.neighbors(way.cell) {
      tile = village.at(cell)
      if tile == :tree or (tile.is_building() and cell != goal) { continue }
      effort = way.effort + tile.ground().effort
      frontier.push(Way { cell, from: way.cell, effort }, is_easier)
    }
  }

  retrace(came_from, start, goal)
}

fn retrace(came_from: Map<Cell, Cell>, start: Cell, goal: Cell) -> List<Cell> {
  claim if start == goal { result.is_empty() } else { result.last() == goal }
  claim every cell in result {
    cell != start and (cell == goal or any _, from in came_from { from == cell })
  }

  var route = List<Cell>(), cell = goal
  while cell != start {
    invariant (route.first() else cell) == goal and (start != goal or route.is_empty())

    route.push(cell)
    cell = came_from.get(cell) else panic("every cell that was reached came from another")
  }

  route.reversed()
}
