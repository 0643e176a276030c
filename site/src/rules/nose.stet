// How the beagle decides which way to go.
import ./grid { Cell }
import ./source { Source }
import ./tally { Tally }
import ./tile { Tile }
import ./trails { Print, Trails }
import ./village { Village }

// With no trail under his nose, he'll go this many paces to find one.
pub const casting_range = 3

// The ground between two neighboring cells, for one scent. It's the same in either direction.
pub data Stretch { scent: Source, low: Cell, high: Cell }

pub fn stretch_of(print: Print) -> Stretch {
  Stretch {
    scent: print.scent,
    low: min(print.cell, print.from),
    high: max(print.cell, print.from),
  }
}

// Following one print closes no other, unless it's of the same scent and between the same two
// cells.
pub proof fn stretches_are_told_apart(a: Print, b: Print) {
  spec is_same_ground = (a.from, a.cell) == (b.from, b.cell) or (a.from, a.cell) == (b.cell, b.from)
  claim (stretch_of(a) == stretch_of(b)) == (a.scent == b.scent and is_same_ground)
}

// What there is to smell this morning, and what he has made of it so far. `followed` has the
// stretches that he has followed since his last find.
pub data Nose { village: Village, trails: Trails, tally: Tally, followed: Set<Stretch> }

pub fn Nose.new(village: Village, trails: Trails) -> Nose {
  Nose { village, trails, tally: Tally(), followed: Set() }
}

// A lead is a print that he could follow back the way it came. He won't swim. Nor does he go over a
// stretch twice for the same scent with no find in between, or a broken trail would hold him all
// morning.
pub fn Nose.is_lead(self, print: Print) -> Bool {
  print.strength > 0
    and not @tally.has(print.scent)
    and @village.at(print.from) != :stream
    and not @followed.has(stretch_of(print))
}

// What the claims mean by a lead on this cell. It doesn't call `is_lead`, so that a slip there
// can't change the claims too.
pub spec fn Nose.could_follow(self, cell: Cell, print: Print) -> Bool {
  print.cell == cell
    and print.strength > 0
    and (every find in @tally.finds { find.source != print.scent })
    and @village.at(print.from) != :stream
    and not @followed.has(stretch_of(print))
}

pub fn Nose.leads_at(self, cell: Cell) -> List<Print> {
  @trails.prints.filter(print => print.cell == cell and @is_lead(print))
}

pub fn Nose.strongest_lead(self, cell: Cell) -> Print? {
  @leads_at(cell).max_by(print => print.strength)
}

// The cells that have a scent that he could follow. One may be listed several times.
pub fn Nose.scented_cells(self) -> List<Cell> {
  claim every cell: Cell {
    result.has(cell) == any print in @trails.prints { print.cell == cell and @is_lead(print) }
  }

  @trails.prints.filter(print => @is_lead(print)).map(print => print.cell)
}

spec fn can_step(village: Village, from: Cell, to: Cell) -> Bool {
  grid.distance(from, to) == 1 and village.at(to) is not :stream | :tree
}

spec fn can_cross(village: Village, from: Cell, to: Cell) -> Bool {
  can_step(village, from, to) and village.at(to) is not :door(_)
}

// Whether he could walk to `goal` in one, two or three paces, without going through a door.
spec fn is_in_reach(village: Village, start: Cell, goal: Cell) -> Bool {
  can_step(village, start, goal) or any first: Cell {
    can_cross(village, start, first)
      and (can_step(village, first, goal) or any second: Cell {
        can_cross(village, first, second) and can_step(village, second, goal)
      })
  }
}

data Cast { cell: Cell, first_step: Cell, paces: Int }

type Attempt = first | second

// His next step toward a scent nearby. He tries the open ground first. Only if that has none does
// he cross his kennel, or go up to a door.
pub fn Nose.cast_about(self, start: Cell) -> Cell? {
  claim if result is some(cell) { @village.at(cell) != :stream }

  // He overlooks no scent that he could walk to and follow.
  claim every print in @trails.prints {
    if @is_lead(print) and is_in_reach(@village, start, print.cell) { result is not none }
  }

  @cast(start, :first) else @cast(start, :second)
}

// The first step toward the richest cell in range, which is the one with most scents to follow.
// Between equals he picks the nearer.
fn Nose.cast(self, start: Cell, attempt: Attempt) -> Cell? {
  claim if result is some(cell) { @village.at(cell) != :stream }
  claim every print in @trails.prints {
    if attempt == :second and @is_lead(print) and is_in_reach(@village, start, print.cell) {
      result is not none
    }
  }

  casts = casts_from(@village, start, attempt)
  richest = try casts.max_by(cast => (@richness(cast.cell), -cast.paces))
  if @richness(richest.cell) == 0 { return none }
  richest.first_step
}

fn Nose.richness(self, cell: Cell) -> Int { Set.of(@leads_at(cell).map(lead => lead.scent)).size }

spec fn reaches(casts: [Cast], cell: Cell, paces: Int) -> Bool {
  any cast in casts { cast.cell == cell and cast.paces <= paces }
}

fn casts_from(village: Village, start: Cell, attempt: Attempt) -> List<Cast> {
  claim every cast in result { village.at(cast.first_step) != :stream }
  claim every goal: Cell {
    if attempt == :second and is_in_reach(village, start, goal) { reaches(result, goal, 3) }
  }

  var casts =
    open_neighbors(village, start, attempt).map(cell => Cast { cell, first_step: cell, paces: 1 })
  var next = 0
  spec first_casts = casts.size
  while next < casts.size and casts[next].paces < casting_range {
    // The search ends, since no cell is added twice.
    invariant first_casts <= casts.size <= first_casts + grid.cell_count

    // Nearer cells come first, so a cell that's found again was no farther the first time.
    invariant every cast in casts { next == casts.size or cast.paces <= casts[next].paces + 1 }
    invariant every j in 0..casts.size {
      every i in 0..j { casts[i].paces <= casts[j].paces }
    }

    // The second attempt has every cell beside the start, and beside each that it has crossed.
    invariant every cell: Cell {
      if attempt == :second and can_step(village, start, cell) { reaches(casts, cell, 1) }
    }

    invariant every i in 0..next {
      every cell: Cell {
        if attempt == :second
            and village.at(casts[i].cell) is not :door(_)
            and can_step(village, casts[i].cell, cell) {
          reaches(casts, cell, casts[i].paces + 1)
        }
      }
    }

    decreases first_casts + grid.cell_count - next

    cast = copy casts[next]
    next += 1
    if village.at(cast.cell) is :door(_) { continue }
    spec earlier = casts
    around = open_neighbors(village, cast.cell, attempt)
    for at, cell in around {
      invariant every i in earlier.size..casts.size { casts[i].paces == cast.paces + 1 }
      invariant every seen in around[..at] { reaches(casts, seen, cast.paces + 1) }

      if casts.any(other => other.cell == cell) { continue }
      casts.push(Cast { cell, first_step: cast.first_step, paces: cast.paces + 1 })
    }

    proof pigeonhole_in_range(casts[first_casts..], added => added.cell, 0, grid.cell_count)
  }

  casts
}

fn open_neighbors(village: Village, cell: Cell, attempt: Attempt) -> List<Cell> {
  grid.neighbors(cell).filter(other => is_open(village.at(other), attempt))
}

table is_open(tile: Tile, attempt: Attempt) -> Bool {
  :lawn or :cobbles or :bridge | _       => true
  :kennel or :door(_)          | :second => true
  _                            | _       => false
}
