import ./helpers { at, at_dawn, both_ways, clearing, morning_in, scattered, scattered_over }

test "which way he turns depends on where he meets the trail" {
  walk = morning_in(clearing(["A...K", "tk"]))
  expect walk.path == [at(1, 1), 1, 0, 1, 2, 3, 4, 3, 2, 1, at(1, 1)]
  expect walk.diary.chapters.map(chapter => chapter.chase.passed_over) == [some(:bakery), none]
}

// He takes one pace after the bread, turns off to Ada's, and goes on to the fish stall. From there
// the bread leads him back over that same pace, and on to the bakery.
test "he doesn't give up on a whole trail because he once turned off it" {
  walk = morning_in(clearing(["........", "...k....", "......K.", "S...A..."]))
  expect walk.missed().is_empty()
  expect walk.diary.chapters.all(chapter => chapter.ending is :found(_))
}

test "from dawn to breakfast, he leaves a cell with a scent only along the strongest" (seed: u32) {
  var walk = at_dawn(each(both_ways(seed)))
  while not walk.is_over and walk.paces() < 120 {
    leads = walk.nose.leads_at(walk.cell())
    walk.advance()
    strongest = leads.map(lead => lead.strength).max() else continue
    expect leads.any(lead => lead.strength == strongest and lead.from == walk.cell())
  }
}

test "each pace is to a neighboring cell, and each door that a scent leads to scores once" (
  seed: u32,
) {
  village = scattered(seed)
  var walk = at_dawn(village)
  var doors = List<Cell>()
  while not walk.is_over {
    (cell, score) = (walk.cell(), walk.score())
    is_following = walk.nose.strongest_lead(cell) is not none
    walk.advance()
    expect grid.distance(cell, walk.cell()) == (if walk.is_over { 0 } else { 1 })
    expect village.at(walk.cell()) != :tree
    is_new_door =
      is_following and village.at(walk.cell()) is :door(_) and not doors.has(walk.cell())
    expect (walk.score() > score) == is_new_door
    if is_new_door { doors.push(walk.cell()) }
  }
}

// The cells that SPEC.md's rule alone would take him through, if they end at a source. It knows
// nothing of where he has been.
fn way_to_a_source(walk: Walk, prints_at: [List<Print>]) -> List<Cell>? {
  village = walk.nose.village
  var way = [walk.cell()].list()
  loop {
    untraced = prints_at[way[way.size - 1]].filter(print => not walk.has_traced(print.scent))
    strongest = try untraced
      .filter(print => village.at(print.from) != :stream)
      .max_by(print => print.strength)
    if village.at(strongest.from) == :door(strongest.scent) { return way[1..] + [strongest.from] }
    if way.has(strongest.from) { return none }
    way.push(strongest.from)
  }
}

test "wherever the strongest scents lead on to a source, he follows them there" (seed: u32) {
  var walk = at_dawn(each(scattered(seed), scattered_over([:lawn], seed)))
  prints = walk.nose.trails.prints.filter(print => print.strength > 0)
  prints_at = List.filled_by(grid.cell_count, cell => prints.filter(print => print.cell == cell))

  // The paces back into each door that he has left along its own scent, since his last find.
  var ways_back_in = List<List<Cell>>()
  while not walk.is_over and walk.paces() < 120 {
    way = way_to_a_source(walk, prints_at)
    (start, score, lead) = (walk.cell(), walk.score(), walk.nose.strongest_lead(walk.cell()))
    walk.advance()
    if way is some(cells) and not ways_back_in.has(([start] + cells)[cells.size - 1..]) {
      expect walk.cell() == cells[0] and (walk.score() > score) == (cells.size == 1)
    }

    if lead is some(print) and walk.nose.village.at(start) == :door(print.scent) {
      ways_back_in.push([walk.cell(), start])
    }

    if walk.score() > score { ways_back_in.clear() }
  }
}

// He casts up to Ada's door, where only her lavender is left to follow. A pace later, its strongest
// print leads straight back in.
test "a stretch that he follows out of its scent's own door is closed like any other" {
  village = scattered(1207621464)
  walk = morning_in(village)
  expect village.door_of(:ada) == 6 and walk.path[48..52] == [5, 6, 7, 23]
  expect walk.missed().has(:ada)
}
