// How the beagle decides which way to go.
import ./grid { Cell }
import ./source { Source }
import ./tally { Tally }
import ./tile { Tile }
import ./trails { Print, Trails }
import ./village { Village }

// With no trail under his nose, he'll go this many paces to find one.
pub const casting_range = 3

// The ground between two neighboring cells, for one scent. It's the same in either direction.
pub data Stretch { scent: Source, low: Cell, high: Cell }

pub fn stretch_of(print: Print) -> Stretch {
  Stretch {
    scent: print.scent,
    low: min(print.cell, print.from),
    high: max(print.cell, print.from),
  }
}

// Following one print closes no other, unless it's of the same scent and between the same two
// cells.
pub proof fn stretches_are_told_apart(a: Print, b: Print) {
  spec is_same_ground = (a.from, a.cell) == (b.from, b.cell) or (a.from, a.cell) == (b.cell, b.from)
  claim (stretch_of(a) == stretch_of(b)) == (a.scent == b.scent and is_same_ground)
}

// What there is to smell this morning, and what he has made of it so far. `followed` has the
// stretches that he has followed since his last find.
pub data Nose { village: Village, trails: Trails, tally: Tally, followed: Set<Stretch> }

pub fn Nose.new(village: Village, trails: Trails) -> Nose {
  Nose { village, trails, tally: Tally(), followed: Set() }
}

// A lead is a print that he could follow back the way it came. He won't swim. Nor does he go over a
// stretch twice for the same scent with no find in between, or a broken trail would hold him all
// morning.
pub fn Nose.is_lead(self, print: Print) -> Bool {
  print.strength > 0
    and not @tally.has(print.scent)
    and @village.at(print.from) != :stream
    and not @followed.has(stretch_of(print))
}

// What the claims mean by a lead on this cell. It doesn't call `is_lead`, so that a slip there
// can't change the claims too.
pub spec fn Nose.could_follow(self, cell: Cell, print: Print) -> Bool {
  print.cell == cell
    and print.strength > 0
    and (every find in @tally.finds { find.source != print.scent })
    and @village.at(print.from) != :stream
    and not @followed.has(stretch_of(print))
}

pub fn Nose.leads_at(self, cell: Cell) -> List<Print> {
  @trails.prints.filter(print => print.cell == cell and @is_lead(print))
}

pub fn Nose.strongest_lead(self, cell: Cell) -> Print? {
  @leads_at(cell).max_by(print => print.strength)
}

// The cells that have a scent that he could follow. One may be listed several times.
pub fn Nose.scented_cells(self) -> List<Cell> {
  claim every cell: Cell {
    result.has(cell) == any print in @trails.prints { print.cell == cell and @is_lead(print) }
  }

  @trails.prints.filter(print => @is_lead(print)).map(print => print.cell)
}

spec fn can_step(village: Village, from: Cell, to: Cell) -> Bool {
  grid.distance(from, to) == 1 and village.at(to) is not :stream | :tree
}

spec fn can_cross(village: Village, from: Cell, to: Cell) -> Bool {
  can_step(village, from, to) and village.at(to) is not :door(_)
}

// Whether he could walk to `goal` in at most this many paces, from one to three, without going
// through a door.
spec fn is_in_reach(village: Village, start: Cell, goal: Cell, most_paces: Int) -> Bool {
  can_step(village, start, goal)
    or (most_paces >= 2 and any first: Cell {
      can_cross(village, start, first)
        and (can_step(village, first, goal)
          or (most_paces >= 3 and any second: Cell {
            can_cross(village, first, second) and can_step(village, second, goal)
          }))
    })
}

// The two ways that he casts about, in the order that he tries them.
type Cast = over_open_ground | past_kennel_and_to_doors

// He may go through a cell, or only up to it, or not on to it at all.
type Access = through | up_to | barred

table access(tile: Tile, cast: Cast) -> Access {
  :lawn or :cobbles or :bridge | _                         => :through
  :kennel                      | :past_kennel_and_to_doors => :through
  :door(_)                     | :past_kennel_and_to_doors => :up_to
  _                            | _                         => :barred
}

// His next step toward a scent nearby.
pub fn Nose.cast_about(self, start: Cell) -> Cell? {
  claim if result is some(cell) { @village.at(cell) != :stream }

  // He overlooks no scent that he could walk to and follow.
  claim every print in @trails.prints {
    if @is_lead(print) and is_in_reach(@village, start, print.cell, 3) { result is not none }
  }

  @step_to_richest(start, :over_open_ground) else @step_to_richest(start, :past_kennel_and_to_doors)
}

// The richest cell in range is the one with most scents to follow. Between equals he picks the
// nearer.
fn Nose.step_to_richest(self, start: Cell, cast: Cast) -> Cell? {
  claim if result is some(cell) { @village.at(cell) != :stream }
  claim every print in @trails.prints {
    if cast == :past_kennel_and_to_doors
        and @is_lead(print)
        and is_in_reach(@village, start, print.cell, 3) {
      result is not none
    }
  }

  spots = spots_in_range(@village, start, cast)
  richest = try spots.max_by(spot => (@richness(spot.cell), -spot.paces))
  if @richness(richest.cell) == 0 { return none }
  richest.first_step
}

fn Nose.richness(self, cell: Cell) -> Int { Set.of(@leads_at(cell).map(lead => lead.scent)).size }

// A cell that a cast can get to, with the first step of the way there.
data Spot { cell: Cell, first_step: Cell, paces: Int }

fn spots_in_range(village: Village, start: Cell, cast: Cast) -> List<Spot> {
  claim has_searched(village, start, cast, result, 3)

  var spots =
    steps_from(village, start, cast).map(cell => Spot { cell, first_step: cell, paces: 1 })
  for paces in 2..=casting_range {
    invariant has_searched(village, start, cast, spots, paces - 1)

    spots = one_pace_farther(village, cast, spots, paces)
  }

  spots
}

// These spots, and then each new cell that's beside one that he may go through.
fn one_pace_farther(village: Village, cast: Cast, spots: [Spot], paces: Int) -> List<Spot> {
  claim every spot in spots { result.has(spot) }
  claim every spot in result {
    spots.has(spot)
      or (spot.paces == paces and any from in spots { from.first_step == spot.first_step })
  }

  claim every spot in spots {
    every cell: Cell {
      if cast == :past_kennel_and_to_doors
          and access(village.at(spot.cell), cast) == :through
          and can_step(village, spot.cell, cell) {
        has_spot(result, cell)
      }
    }
  }

  var farther = spots.list()
  for at, spot in spots {
    invariant every done in spots[..at] { has_gone_on_from(village, cast, done, farther) }

    if access(village.at(spot.cell), cast) == :through {
      fresh = steps_from(village, spot.cell, cast)
        .filter(cell => farther.all(other => other.cell != cell))
      farther += fresh.map(cell => Spot { cell, first_step: spot.first_step, paces })
    }
  }

  farther
}

fn steps_from(village: Village, cell: Cell, cast: Cast) -> List<Cell> {
  grid.neighbors(cell).filter(other => access(village.at(other), cast) != :barred)
}

spec fn has_spot(spots: [Spot], cell: Cell) -> Bool {
  any spot in spots { spot.cell == cell }
}

// No spot is over this many paces off or begins with a swim, and the wider cast has every cell
// that's in reach.
spec fn has_searched(village: Village, start: Cell, cast: Cast, spots: [Spot], paces: Int) -> Bool {
  (every spot in spots {
    spot.paces <= paces and village.at(spot.first_step) != :stream
  })
    and every goal: Cell {
      if cast == :past_kennel_and_to_doors and is_in_reach(village, start, goal, paces) {
        has_spot(spots, goal)
      }
    }
}

// Whether these spots have every cell that he may step to from this one.
spec fn has_gone_on_from(village: Village, cast: Cast, spot: Spot, spots: [Spot]) -> Bool {
  access(village.at(spot.cell), cast) != :through
    or every cell in steps_from(village, spot.cell, cast) { has_spot(spots, cell) }
}
