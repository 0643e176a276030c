// Figures that were recorded from the program itself. They guard what the rules and the model leave
// open, such as which of two equal routes a resident takes, or which of two equal ways he casts. A
// change there would give a village that someone has saved or shared another score.
//
// Each recording stops where his first cast finds nothing, and the rest of the morning may only add
// to its score.
import ./first_village { first_village }
import ./grid
import ./helpers { at_dawn, both_ways, scattered, way_out }
import ./puzzles
import ./village { Village }
import ./walk { Walk }

fn has_scent_over_open_ground(walk: Walk) -> Bool {
  var cells = [walk.cell()].list()
  for _ in 0..3 {
    around = cells.flat_map(grid.neighbors)
    cells += around.filter(cell => walk.nose.village.at(cell) is :lawn | :cobbles | :bridge)
  }

  walk.nose.scented_cells().any(cell => cells.has(cell))
}

fn until_second_cast(village: Village) -> Walk {
  var walk = at_dawn(village)
  while walk.paces() < 120 and has_scent_over_open_ground(walk) {
    walk.advance()
    expect walk.turn is none
  }

  var whole = copy walk
  whole.finish()
  expect whole.score() >= walk.score()
  walk
}

fn paces_and_score(village: Village) -> (Int, Int) {
  walk = until_second_cast(village)
  (walk.paces(), walk.score())
}

// The paces and the score of `scattered(seed)`, for each seed from 0.
const usual_mornings: List<(Int, Int)> = [
  (95, 585), (69, 328), (47, 188), (95, 477), (88, 261), (40, 260), (66, 270), (62, 372),
  (76, 400), (0, 0), (45, 273), (75, 392), (92, 395), (54, 329), (0, 0), (61, 368),
  (0, 0), (120, 421), (75, 275), (120, 297), (89, 219), (44, 255), (0, 0), (78, 165),
  (59, 263), (71, 279), (53, 379), (71, 386), (0, 0), (64, 329), (92, 357), (75, 383),
  (60, 412), (47, 304), (51, 327), (90, 442), (44, 299), (78, 497), (0, 0), (0, 0),
]

test "a village with the usual errands keeps its paces and its score" {
  for seed, morning in usual_mornings { expect paces_and_score(scattered(u32(seed))) == morning }
  expect puzzles.all.map(puzzle => paces_and_score(puzzle.start))
    == [(13, 28), (6, 12), (0, 0), (8, 32), (36, 171), (62, 436)]
}

// A number that changes if any pace of these mornings does, up to his second cast.
fn fingerprint(villages: [Village]) -> Int {
  var mixed = 0
  for village in villages {
    walk = until_second_cast(village)
    for number in way_out(walk).map(cell => Int(cell)) + [walk.score()] {
      mixed = (mixed * 1009 + number + 1) % 1_000_000_007
    }
  }

  mixed
}

test "a morning keeps every cell that it goes through, with the usual errands or drawn ones" {
  expect fingerprint(List.filled_by(40, seed => u32(seed)).flat_map(both_ways)) == 512649314
  expect fingerprint(puzzles.all.map(puzzle => puzzle.start) + [first_village]) == 87342430
}
