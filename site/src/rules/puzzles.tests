import ./grid
import ./helpers { after_click, at, at_dawn, morning_in }
import ./tools { Tool, Work }

const answers: List<(Tool, List<(Int, Int)>)> = [
  (:cobbles, [(9, 5)]),
  (:lawn, [(6, 5), (9, 5)]),
  (:cobbles, [(3, 3), (4, 3), (10, 3), (11, 3)]),
  (:home, [(12, 3)]),
  (:stream, [(9, 8)]),
  (:tree, [(2, 2), (14, 5)]),
]

test "each puzzle starts unsolved, and can be solved with its own tools and budget" {
  number = each(0..all.size)
  (puzzle, (tool, spots)) = (all[number], answers[number])
  expect not puzzle.is_solved_by(morning_in(puzzle.start))

  var village = copy puzzle.start
  for (x, y) in spots {
    village = after_click(village, tool.work_at(village, at(x, y)) else panic("no work"), at(x, y))
  }

  expect puzzle.tools.has(tool) and puzzle.refusal(village) is none
  expect puzzle.is_solved_by(morning_in(village))
}

test "shutting the beagle in doesn't solve bath day" {
  var village = copy all[4].start
  for (x, y) in [(2, 4), (3, 5), (2, 6)] { village.put(at(x, y), :stream) }
  expect morning_in(village).score() == 0 and not all[4].is_solved_by(morning_in(village))
}

test "bath day isn't solved on the way to the fish stall" {
  var walk = at_dawn(all[4].start)
  while walk.nose.tally.finds.size < 4 { walk.advance() }
  expect not walk.has_traced(:fish_stall) and not all[4].is_solved_by(walk)
}

test "a puzzle refuses one change too many, and any change to its buildings" {
  var village = copy all[0].start
  for y in 3..=4 { village.put(at(9, y), :bridge) }
  expect all[0].refusal(village) == :over_budget
  village.put(at(5, 8), :kennel)
  expect all[0].refusal(village) == :fixed_building
}

test "wherever a new home is put first, moving it costs no more than putting it there at once" {
  // In the last puzzle, everyone has a home already.
  (puzzle, goal) = (all[each(0..all.size - 1)], at(0, 3))
  home = Work.carry(Tool.home.tile(puzzle.start) else panic("someone has no home"))
  for site in 0..grid.cell_count {
    placed = after_click(puzzle.start, home, site, puzzle_start: puzzle.start)
    moved = after_click(placed, home, goal, puzzle_start: puzzle.start)
    expect moved.differences(puzzle.start) == [goal]
  }
}

// Every cell where one use of the puzzle's first tool solves it.
fn single_answers(puzzle: Puzzle) -> List<(Int, Int)> {
  var spots = List<(Int, Int)>()
  for cell in 0..grid.cell_count {
    work = puzzle.tools[0].work_at(puzzle.start, cell) else continue
    village = after_click(puzzle.start, work, cell)
    if puzzle.refusal(village) is none and puzzle.is_solved_by(morning_in(village)) {
      spots.push((grid.column(cell), grid.row(cell)))
    }
  }

  spots
}

// These guard the puzzles against a change to the rules that would take an answer away, or give an
// easy one. Bath day allows only one change, so these are all of its answers.
const recorded_answers: List<List<(Int, Int)>> = [
  [(8, 1), (9, 5), (9, 6)],
  [(5, 3), (6, 4)],
  [],
  [(12, 0), (11, 1), (12, 1), (13, 1), (10, 2), (11, 2), (13, 2), (14, 2), (12, 3), (12, 4)],
  [(4, 8), (5, 8), (6, 8), (7, 8), (8, 8), (9, 8), (10, 8)],
  [],
]

test "one use of a puzzle's first tool solves it on just the recorded cells" {
  set_time_limit(120s)
  for i, puzzle in all { expect single_answers(puzzle) == recorded_answers[i] }
}
