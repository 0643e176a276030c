// The beagle's way back to his kennel, once he has run out of scents.
import ./grid { Cell, cell_count }
import ./village { Village }

// Whether he could walk through these cells from `start`, a pace at a time, and end at his kennel,
// without stepping on any that's to be avoided.
pub spec fn leads_home(village: Village, avoided: [Cell], start: Cell, way: [Cell]) -> Bool {
  (way.last() else start) == village.kennel and every i, cell in way {
    grid.distance(if i == 0 { start } else { way[i - 1] }, cell) == 1
      and village.at(cell) is not :stream | :tree | :door(_)
      and not avoided.has(cell)
  }
}

// Whether this way leads home, and no other is shorter. It may be none only if no way does.
pub spec fn is_shortest(
  village: Village,
  avoided: [Cell],
  start: Cell,
  found: List<Cell>?,
) -> Bool {
  (if found is some(way) { leads_home(village, avoided, start, way) }) and every other: List<Cell> {
    if leads_home(village, avoided, start, other) { found is some(way) and way.size <= other.size }
  }
}

// The way home from each cell, where one is known.
type Ways = List<List<Cell>?>

// The cells after `start` on a way to the kennel with the fewest paces, or none if there's no way.
// The known ways spread out from the kennel, a pace farther each time round.
pub fn shortest_way(village: Village, avoided: [Cell], start: Cell) -> List<Cell>? {
  claim is_shortest(village, avoided, start, result)
  claim never panics

  var ways: Ways = List.filled(cell_count, none)
  ways[village.kennel] = []
  spec var paces = 0
  loop {
    invariant ways.size == cell_count and ways[village.kennel]?.size == 0
    invariant every cell: Cell {
      if ways[cell] is some(way) {
        leads_home(village, avoided, cell, way) and way.size <= paces
      }
    }

    invariant every cell: Cell {
      every next: Cell {
        is_settled(village, avoided, ways, cell, next)
          or (ways[cell] is none and ways[next]?.size == paces)
      }
    }

    decreases ways.count(way => way is none)

    wider: Ways = List.filled_by(cell_count, cell => way_from(village, avoided, ways, cell))
    if wider == ways { break }

    // Each new way leads home in one more pace, old ones stay, and no cell beside one is left out.
    prove every cell: Cell {
      if wider[cell] is some(way) {
        leads_home(village, avoided, cell, way) and way.size <= paces + 1
      }
    }

    prove every cell: Cell {
      if ways[cell] is none and wider[cell] is some(way) { way.size == paces + 1 }
    }

    prove every cell: Cell { ways[cell] is none or wider[cell] == ways[cell] }
    prove every cell: Cell {
      every next: Cell {
        if grid.distance(cell, next) == 1
            and is_open(village, avoided, next)
            and ways[next] is not none {
          wider[cell] is not none
        }
      }
    }

    ways = wider
    spec paces += 1
  }

  prove every other: List<Cell> {
    if leads_home(village, avoided, start, other) {
      ways[start] is some(way) and way.size <= other.size
    }
  } by {
    no_way_is_shorter(village, avoided, ways, start, other)
  }

  ways[start]
}

// A cell that isn't open gets a way, since he may set off from a door, but no way goes through it.
fn way_from(village: Village, avoided: [Cell], ways: Ways, cell: Cell) -> List<Cell>? {
  proved require ways.size == cell_count
  proved require every other: Cell {
    if ways[other] is some(way) { leads_home(village, avoided, other, way) }
  }

  claim if result is some(way) { leads_home(village, avoided, cell, way) }

  if ways[cell] is not none { return ways[cell] }
  next = try grid.neighbors(cell)
    .first_where(other => ways[other] is not none and is_open(village, avoided, other))
  [next] + (try ways[next])
}

fn is_open(village: Village, avoided: [Cell], cell: Cell) -> Bool {
  village.at(cell) is :lawn | :cobbles | :bridge | :kennel and not avoided.has(cell)
}

// Whether a pace to `next` would give this cell no better way than it has.
spec fn is_settled(village: Village, avoided: [Cell], ways: Ways, cell: Cell, next: Cell) -> Bool {
  if grid.distance(cell, next) == 1
      and is_open(village, avoided, next)
      and ways[next] is some(rest) {
    ways[cell] is some(way) and way.size <= rest.size + 1
  }
}

proof fn no_way_is_shorter(
  village: Village,
  avoided: [Cell],
  ways: Ways,
  start: Cell,
  other: [Cell],
) {
  require ways.size == cell_count and ways[village.kennel]?.size == 0
  require every cell: Cell {
    every next: Cell { is_settled(village, avoided, ways, cell, next) }
  }

  claim if leads_home(village, avoided, start, other) {
    ways[start] is some(way) and way.size <= other.size
  }

  if other.size > 0 {
    no_way_is_shorter(village, avoided, ways, other[0], other[1..])
  }
}
