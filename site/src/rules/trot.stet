// The beagle's way back to his kennel, once he has run out of scents.
import ./grid { Cell, cell_count }
import ./nose { Nose }
import ./village { Village }

// He has a way home that's clear of scents, or only ways with a scent across them, or none at all.
pub type WayHome = clear(List<Cell>) | scented | cut_off

// Where he gave up and turned for home, and after how many of the morning's paces.
pub data Turn { cell: Cell, paces: Int, way: WayHome }

// What came of it by breakfast.
pub type Trot = got_home(paces: Int) | called_in | waited | no_way

pub fn Turn.new(nose: Nose, cell: Cell, paces: Int) -> Turn {
  claim (result.cell, result.paces) == (cell, paces) and result.has_best_way(nose)

  way: WayHome = match shortest_way(nose.village, nose.scented_cells(), cell) {
    some(cells) => :clear(cells)
    none => if shortest_way(nose.village, [], cell) is none { :cut_off } else { :scented }
  }

  Turn { cell, paces, way }
}

// Where he goes next, once he has taken this many paces in all.
pub fn Turn.cell_after(self, paces: Int) -> Cell? {
  :clear(cells) = @way else return none
  cells.get(paces - @paces)
}

pub fn Turn.outcome(self, paces: Int, is_home: Bool) -> Trot {
  match @way {
    :clear(_) => if is_home { :got_home(paces - @paces) } else { :called_in }
    :scented => :waited
    :cut_off => :no_way
  }
}

// Whether it has a shortest clear way home, or else the true reason that there's none.
pub spec fn Turn.has_best_way(self, nose: Nose) -> Bool {
  (village, scented) = (nose.village, nose.scented_cells())
  match @way {
    :clear(cells) => is_shortest(village, scented, @cell, cells)
    :scented => has_way_home(village, [], @cell) and not has_way_home(village, scented, @cell)
    :cut_off => not has_way_home(village, [], @cell) and not has_way_home(village, scented, @cell)
  }
}

// Whether he's as far along its way as his paces take him, and only breakfast has stopped him
// short.
pub spec fn Turn.is_kept_to(self, cell: Cell, paces: Int, is_over: Bool) -> Bool {
  way: [Cell] = if @way is :clear(cells) { cells } else { [] }
  homeward = paces - @paces
  0 <= @paces < 120
    and 0 <= homeward <= way.size
    and cell == (if homeward == 0 { @cell } else { way[homeward - 1] })
    and (if is_over { homeward == way.size or paces == 120 })
}

// Whether this is a true account of his going home, if he ends on this cell after this many paces.
pub spec fn Turn.bears_out(self, trot: Trot, nose: Nose, cell: Cell, paces: Int) -> Bool {
  village = nose.village
  match trot {
    :got_home(homeward) => cell == village.kennel and @paces == paces - homeward
    :called_in => paces == 120 and cell != village.kennel
    :waited => @paces == paces
      and has_way_home(village, [], cell)
      and not has_way_home(village, nose.scented_cells(), cell)
    :no_way => not has_way_home(village, [], cell)
  }
}

pub spec fn has_way_home(village: Village, avoided: [Cell], start: Cell) -> Bool {
  any way: List<Cell> { leads_home(village, avoided, start, way) }
}

// Whether he could walk through these cells from `start`, a pace at a time, and end at his kennel,
// without stepping on any that's to be avoided.
spec fn leads_home(village: Village, avoided: [Cell], start: Cell, way: [Cell]) -> Bool {
  (way.last() else start) == village.kennel and every i, cell in way {
    grid.distance(if i == 0 { start } else { way[i - 1] }, cell) == 1
      and village.at(cell) is not :stream | :tree | :door(_)
      and not avoided.has(cell)
  }
}

// Whether this way leads home, and no other is shorter. It may be none only if no way does.
spec fn is_shortest(village: Village, avoided: [Cell], start: Cell, found: List<Cell>?) -> Bool {
  (if found is some(way) { leads_home(village, avoided, start, way) }) and every other: List<Cell> {
    if leads_home(village, avoided, start, other) { found is some(way) and way.size <= other.size }
  }
}

// The way home from each cell, where one is known.
type Ways = List<List<Cell>?>

// The cells after `start` on a way to the kennel with the fewest paces, or none if there's no way.
// The known ways spread out from the kennel, a pace farther each time round.
fn shortest_way(village: Village, avoided: [Cell], start: Cell) -> List<Cell>? {
  claim is_shortest(village, avoided, start, result)
  claim never panics

  var ways: Ways = List.filled(cell_count, none)
  ways[village.kennel] = []
  spec var paces = 0
  loop {
    invariant ways.size == cell_count and ways[village.kennel]?.size == 0
    invariant every cell: Cell {
      if ways[cell] is some(way) {
        leads_home(village, avoided, cell, way) and way.size <= paces
      }
    }

    invariant every cell: Cell {
      every next: Cell {
        is_settled(village, avoided, ways, cell, next)
          or (ways[cell] is none and ways[next]?.size == paces)
      }
    }

    decreases ways.count(way => way is none)

    wider: Ways = List.filled_by(cell_count, cell => way_from(village, avoided, ways, cell))
    if wider == ways { break }

    // Each new way leads home in one more pace, old ones stay, and no cell beside one is left out.
    prove every cell: Cell {
      if wider[cell] is some(way) {
        leads_home(village, avoided, cell, way) and way.size <= paces + 1
      }
    }

    prove every cell: Cell {
      if ways[cell] is none and wider[cell] is some(way) { way.size == paces + 1 }
    }

    prove every cell: Cell { ways[cell] is none or wider[cell] == ways[cell] }
    prove every cell: Cell {
      every next: Cell {
        if grid.distance(cell, next) == 1
            and is_clear(village, avoided, next)
            and ways[next] is not none {
          wider[cell] is not none
        }
      }
    }

    ways = wider
    spec paces += 1
  }

  prove every other: List<Cell> {
    if leads_home(village, avoided, start, other) {
      ways[start] is some(way) and way.size <= other.size
    }
  } by {
    no_way_is_shorter(village, avoided, ways, start, other)
  }

  ways[start]
}

// A cell that isn't clear gets a way, since he may set off from a door, but no way goes through it.
fn way_from(village: Village, avoided: [Cell], ways: Ways, cell: Cell) -> List<Cell>? {
  proved require ways.size == cell_count
  proved require every other: Cell {
    if ways[other] is some(way) { leads_home(village, avoided, other, way) }
  }

  claim if result is some(way) { leads_home(village, avoided, cell, way) }

  if ways[cell] is not none { return ways[cell] }
  next = try grid.neighbors(cell)
    .first_where(other => ways[other] is not none and is_clear(village, avoided, other))
  [next] + (try ways[next])
}

fn is_clear(village: Village, avoided: [Cell], cell: Cell) -> Bool {
  village.at(cell) is :lawn | :cobbles | :bridge | :kennel and not avoided.has(cell)
}

// Whether a pace to `next` would give this cell no better way than it has.
spec fn is_settled(village: Village, avoided: [Cell], ways: Ways, cell: Cell, next: Cell) -> Bool {
  if grid.distance(cell, next) == 1
      and is_clear(village, avoided, next)
      and ways[next] is some(rest) {
    ways[cell] is some(way) and way.size <= rest.size + 1
  }
}

proof fn no_way_is_shorter(
  village: Village,
  avoided: [Cell],
  ways: Ways,
  start: Cell,
  other: [Cell],
) {
  require ways.size == cell_count and ways[village.kennel]?.size == 0
  require every cell: Cell {
    every next: Cell { is_settled(village, avoided, ways, cell, next) }
  }

  claim if leads_home(village, avoided, start, other) {
    ways[start] is some(way) and way.size <= other.size
  }

  if other.size > 0 {
    no_way_is_shorter(village, avoided, ways, other[0], other[1..])
  }
}
