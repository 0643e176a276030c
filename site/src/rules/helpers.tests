import random
import ./day { Day }
import ./first_village { first_village }
import ./grid { Cell }
import ./plan { Plan }
import ./sketch
import ./source { Source }
import ./tile { Ground, Tile }
import ./tools { Stroke, Work }
import ./trails { Print, Strength }
import ./village { Village }
import ./walk { Walk }

pub fn at(x: Int, y: Int) -> Cell { grid.cell_at(x, y) else panic("off the map") }

// A village with these rows in its top left corner, and woods everywhere else.
pub fn clearing(rows: [Str]) -> Village {
  text = rows.map(row => row.pad_end(grid.columns, fill: 't')).join("")
  sketch.drawn(text.pad_end(grid.cell_count, fill: 't'))
}

pub fn first_village_with(changes: [(Cell, Tile)]) -> Village {
  var village = copy first_village
  for (cell, tile) in changes { village.put(cell, tile) }
  village
}

pub fn after_click(
  village: Village,
  work: Work,
  cell: Cell,
  puzzle_start: Village? = none,
) -> Village {
  var stroke = Stroke(village, work, cell, puzzle_start: puzzle_start)
  stroke.reach(cell)
  stroke.after
}

// A busy village, with every kind of ground and most of the buildings.
pub fn scattered(seed: u32) -> Village {
  scattered_over([:lawn, :lawn, :lawn, :lawn, :cobbles, :cobbles, :stream, :bridge, :tree], seed)
}

pub fn scattered_over(grounds: [Tile], seed: u32) -> Village {
  var dice = random.new(seed)
  var village = Village(dice.below(grid.cell_count))
  for cell in 0..grid.cell_count { village.put(cell, grounds[dice.below(grounds.size)]) }
  for source in Source.all { village.put(dice.below(grid.cell_count), :door(source)) }
  village
}

// The same village with drawn errands. Some keep their usual ones, and many leave late.
pub fn replanned(village: Village, seed: u32) -> Village {
  var dice = random.new(seed)
  var planned = copy village
  for resident in source.homes {
    if dice.below(6) == 0 { continue }
    var places = Source.all.filter(place => place != resident)
    dice.shuffle(edit places)
    hour = if dice.below(3) == 0 { 19 + dice.below(4) } else { 9 + dice.below(14) }
    planned.set_plan(Plan { resident, hour, calls: places[..dice.below(5)] })
  }

  planned
}

// A busy village, once with the usual errands and once with drawn ones.
pub fn both_ways(seed: u32) -> List<Village> { [scattered(seed), replanned(scattered(seed), seed)] }

pub fn print_of(
  scent: Source,
  from: Cell,
  cell: Cell,
  strength: Strength,
  ground: Ground = :grass,
) -> Print {
  Print { scent, carrier: :ada, step: 1, from, cell, to: cell, ground, strength }
}

// The beagle at his kennel, after a whole day of errands.
pub fn at_dawn(village: Village) -> Walk {
  var day = Day(village)
  day.finish()
  Walk(village, day.trails)
}

// His cells from the kennel to where he turned for home, or to where he is if he hasn't.
pub fn way_out(walk: Walk) -> List<Cell> { walk.path[..walk.paces() - walk.paces_homeward() + 1] }

pub fn morning_in(village: Village) -> Walk {
  var walk = at_dawn(village)
  walk.finish()
  walk
}

// A plain model, which goes out from where he stands until it finds no shorter way to anywhere.
pub fn fewest_paces_home(village: Village, start: Cell, avoided: [Cell] = []) -> Int? {
  var fewest = List<Int?>.filled(grid.cell_count, none)
  fewest[start] = 0
  loop {
    before = copy fewest
    for from in 0..grid.cell_count {
      paces = 1 + (before[from] else continue)
      for cell in grid.neighbors(from) {
        if village.at(cell) is :stream | :tree | :door(_) or avoided.has(cell) { continue }
        fewest[cell] = min(paces, fewest[cell] else paces)
      }
    }

    if fewest == before { return fewest[village.kennel] }
  }
}
