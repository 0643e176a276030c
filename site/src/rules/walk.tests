import ./first_village { first_village }
import ./helpers {
  at, at_dawn, both_ways, clearing, fewest_paces_home, first_village_with, morning_in, scattered,
  scattered_over, way_out,
}
import ./puzzles

fn story_of(rows: [Str]) -> List<(Source, Ending)> {
  morning_in(clearing(rows)).chapters.map(chapter => (chapter.chase.scent, chapter.ending))
}

test "a source is worth ten, and a point for each scent under each pace to it" {
  // One pace over two scents leads to the bakery. Its doorstep has only Ada's lavender, and then
  // come three paces over both.
  expect story_of(["A...K", "tttk"]) == [(:bakery, :found(12)), (:ada, :found(17))]
  expect morning_in(clearing(["A...K", "tttk"])).score() == 29
}

test "which way he turns depends on where he meets the trail" {
  walk = morning_in(clearing(["A...K", "tk"]))
  expect walk.cells_behind + [walk.cell] == [at(1, 1), 1, 0, 1, 2, 3, 4, 3, 2, 1, at(1, 1)]
  expect walk.chapters.map(chapter => chapter.chase.passed_over) == [some(:bakery), none]
}

test "two scents that lead the same way aren't a fork" {
  // Ada brings both the bread and the herring home along the same row.
  chapters = morning_in(clearing(["A...K.S", "tk"])).chapters
  expect chapters[1].chase.scent == :bakery and chapters[1].chase.passed_over is none
}

test "water breaks a trail, and a bridge carries it over" {
  expect story_of(["F..~.Y", "tk"]) == [(:finn, :found(12)), (:dairy, :water)]

  // Finn brought both scents home, so all five paces from his door are over two.
  expect story_of(["F..H.Y", "tk"]) == [(:finn, :found(12)), (:dairy, :found(20))]
}

test "he picks a trail up again beyond the cobbles, but the story so far is lost" {
  expect story_of(["A..o.K", "tk"])
    == [(:ada, :found(12)), (:bakery, :faded), (:bakery, :found(12))]
}

// He follows the bread along the top row, and turns off to Ada's. From her door, it leads him back
// to the top row, which is open to him again.
test "a trail that he takes up again after a find is one story" {
  expect story_of(["....S.", "t.A..k", "K.t..."])
    == [(:fish_stall, :found(13)), (:ada, :found(22)), (:bakery, :found(22))]
}

// Ada wades out of her door and back. From the water's edge, her way home leads him round by both
// shops, to where he began.
test "a trail that leads only where he has already followed it gets a chapter" {
  expect story_of(["....~A", ".~K..k", "..S..."])
    == [(:fish_stall, :found(16)), (:bakery, :found(12)), (:ada, :gave_up)]
}

// He takes one pace after the bread, turns off to Ada's, and goes on to the fish stall. From there
// the bread leads him back over that same pace, and on to the bakery.
test "he doesn't give up on a whole trail because he once turned off it" {
  walk = morning_in(clearing(["........", "...k....", "......K.", "S...A..."]))
  expect walk.missed().is_empty()
  expect walk.chapters.all(chapter => chapter.ending is :found(_))
}

test "a shop that nobody visits scores nothing, even next door" {
  expect story_of(["A..", "kY."]) == []
}

test "he casts up to a door, and coming to it that way doesn't score it" {
  var walk = at_dawn(clearing(["kAK"]))
  walk.advance()
  expect walk.cell == 1 and walk.score() == 0
  walk.finish()
  expect walk.chapters.map(chapter => chapter.ending) == [:found(12), :found(11)]
}

test "his fourth pace is a cast up to Ada's door, and his fifth follows her lavender out" {
  var village = Village(at(3, 8))
  village.put(at(4, 7), :door(:ada))
  village.put(at(2, 7), :door(:bakery))
  village.put(at(3, 7), :cobbles)
  var walk = at_dawn(village)
  for _ in 0..4 { walk.advance() }
  expect walk.cell == at(4, 7) and walk.score() == 11
  expect walk.nose.strongest_lead(walk.cell)?.scent == :ada
  walk.advance()
  expect walk.cell == at(3, 7) and walk.score() == 11
}

test "with only the bakery's door in reach at dawn, he goes all round the village" {
  walk = morning_in(first_village_with([(at(10, 0), :kennel)]))
  expect (walk.turn?.cell, walk.turn?.paces) == (some(at(1, 6)), some(65))
}

test "he crosses his kennel to a scent beyond it" {
  walk = morning_in(first_village_with([(at(13, 8), :kennel)]))
  expect (walk.turn?.cell, walk.turn?.paces) == (some(at(12, 7)), some(20))
  expect walk.cells_behind[6..10] == [at(13, 10), at(13, 9), at(13, 8), at(13, 7)]
  expect (walk.score(), walk.paces()) == (17, 22)
}

test "where he runs out of scents he turns for home, and the trot adds only paces" {
  var walk = at_dawn(clearing(["A...K", "tk"]))
  while not walk.has_traced(:bakery) { walk.advance() }
  at_bakery = copy walk
  walk.finish()
  expect at_bakery.turn is none and (walk.turn?.cell, walk.turn?.paces) == (some(4), some(6))
  expect (walk.cell, walk.paces(), walk.paces_homeward()) == (at(1, 1), 10, 4)
  expect (walk.score(), walk.chapters) == (at_bakery.score(), at_bakery.chapters)
}

test "he turns at Bram's door with two paces left, and stops two short of the kennel" {
  village = first_village_with([(at(12, 3), :door(:elsie)), (at(4, 5), :door(:dairy))])
  walk = morning_in(village)
  expect (walk.turn?.cell, walk.turn?.paces) == (some(at(1, 6)), some(118))
  expect fewest_paces_home(village, walk.cell) == 2 and walk.trot() == :called_in
}

test "he turns at the fish stall with just enough paces left" {
  village =
    first_village_with([(at(14, 6), :bridge), (at(2, 9), :door(:elsie)), (at(12, 0), :door(:finn))])
  walk = morning_in(village)
  expect (walk.turn?.cell, walk.turn?.paces) == (village.door_of(:fish_stall), some(101))
  expect walk.cell == village.kennel and walk.trot() == :got_home(19)
}

test "a cell where he's stuck isn't marked, even with a source missed" {
  walk = morning_in(clearing(["SK..A.Y", "t...k"]))
  expect walk.trot() == :no_way and walk.cell == 0
  expect walk.missed() == [:dairy] and walk.clue() is none
}

test "from dawn to breakfast, he leaves a cell with a scent only along the strongest" (seed: u32) {
  var walk = at_dawn(each(both_ways(seed)))
  while not walk.is_over and walk.paces() < 120 {
    leads = walk.nose.leads_at(walk.cell)
    walk.advance()
    strongest = leads.map(lead => lead.strength).max() else continue
    expect leads.any(lead => lead.strength == strongest and lead.from == walk.cell)
  }
}

test "in the first village he comes home round the herring, in as few paces as over it" {
  walk = morning_in(first_village)
  expect (walk.turn?.cell, walk.turn?.paces) == (some(at(14, 5)), some(46))
  expect walk.score() == 201 and walk.trot() == :got_home(16)
  for (x, y) in [(9, 5), (9, 6), (9, 7), (7, 5), (7, 6), (7, 7)] {
    expect not walk.cells_behind[46..].has(at(x, y))
  }
}

test "each pace is to a neighboring cell, and each door that a scent leads to scores once" (
  seed: u32,
) {
  village = scattered(seed)
  var walk = at_dawn(village)
  var doors = List<Cell>()
  while not walk.is_over {
    (cell, score) = (walk.cell, walk.score())
    is_following = walk.nose.strongest_lead(cell) is not none
    walk.advance()
    expect grid.distance(cell, walk.cell) == (if walk.is_over { 0 } else { 1 })
    expect village.at(walk.cell) != :tree
    is_new_door = is_following and village.at(walk.cell) is :door(_) and not doors.has(walk.cell)
    expect (walk.score() > score) == is_new_door
    if is_new_door { doors.push(walk.cell) }
  }
}

// The cells that SPEC.md's rule alone would take him through, if they end at a source. It knows
// nothing of where he has been.
fn way_to_a_source(walk: Walk, prints_at: [List<Print>]) -> List<Cell>? {
  village = walk.nose.village
  var way = [walk.cell].list()
  loop {
    untraced = prints_at[way[way.size - 1]].filter(print => not walk.has_traced(print.scent))
    strongest = try untraced
      .filter(print => village.at(print.from) != :stream)
      .max_by(print => print.strength)
    if village.at(strongest.from) == :door(strongest.scent) { return way[1..] + [strongest.from] }
    if way.has(strongest.from) { return none }
    way.push(strongest.from)
  }
}

test "wherever the strongest scents lead on to a source, he follows them there" (seed: u32) {
  var walk = at_dawn(each(scattered(seed), scattered_over([:lawn], seed)))
  prints = walk.nose.trails.prints.filter(print => print.strength > 0)
  prints_at = List.filled_by(grid.cell_count, cell => prints.filter(print => print.cell == cell))

  // The paces back into each door that he has left along its own scent, since his last find.
  var ways_back_in = List<List<Cell>>()
  while not walk.is_over and walk.paces() < 120 {
    way = way_to_a_source(walk, prints_at)
    (start, score, lead) = (walk.cell, walk.score(), walk.nose.strongest_lead(walk.cell))
    walk.advance()
    if way is some(cells) and not ways_back_in.has(([start] + cells)[cells.size - 1..]) {
      expect walk.cell == cells[0] and (walk.score() > score) == (cells.size == 1)
    }

    if lead is some(print) and walk.nose.village.at(start) == :door(print.scent) {
      ways_back_in.push([walk.cell, start])
    }

    if walk.score() > score { ways_back_in.clear() }
  }
}

// He casts up to Ada's door, where only her lavender is left to follow. A pace later, its strongest
// print leads straight back in.
test "a stretch that he follows out of its scent's own door is closed like any other" {
  village = scattered(1207621464)
  walk = morning_in(village)
  expect village.door_of(:ada) == 6 and walk.cells_behind[48..52] == [5, 6, 7, 23]
  expect walk.missed().has(:ada)
}

// A plain model of a morning, from README.md. It shares no code with Walk, Nose or Tally.
data Model {
  village: Village,
  prints_at: List<List<Print>>,
  cell: Cell,
  followed: List<Print> = [],
  story: List<Int> = [],
  beaten: Source? = none,
  diary: List<Chapter> = [],
}

fn Model.leads(self, cell: Cell) -> List<Print> {
  @prints_at[cell].filter(print => {
    is_traced = @diary.any(entry => entry.chase.scent == print.scent and entry.ending is :found(_))
    ends = [print.from, print.cell]
    is_followed = @followed.any(
      other => other.scent == print.scent and ends.has(other.from) and ends.has(other.cell)
    )
    print.strength > 0 and @village.at(print.from) != :stream and not is_traced and not is_followed
  })
}

fn Model.ending(self, scent: Source) -> Ending? {
  if @village.at(@cell) == :door(scent) { return :found(10 + @story.sum()) }
  if @leads(@cell).any(lead => lead.scent == scent) { return none }
  here = @prints_at[@cell].filter(print => print.scent == scent)
  if here.any(print => print.strength > 0 and @village.at(print.from) == :stream) { return :water }
  if scent_count(here) == 0 { :faded } else { :gave_up }
}

fn scent_count(prints: [Print]) -> Int {
  Source.all.count(scent => prints.any(print => print.scent == scent and print.strength > 0))
}

fn Model.follow(edit self, lead: Print) {
  if @story.is_empty() or @followed.last()?.scent != lead.scent { @beaten = none }
  for other in reverse @leads(@cell).sorted_by(print => -print.strength) {
    if other.scent != lead.scent and other.from != lead.from { @beaten = other.scent }
  }

  @story.push(scent_count(@prints_at[@cell]))
  @followed.push(lead)
  @cell = lead.from
  ending = @ending(lead.scent) else return
  if ending != :gave_up or @diary.all(entry => entry.chase.scent != lead.scent) {
    chase = Chase {
      scent: lead.scent,
      carrier: lead.carrier,
      passed_over: @beaten,
      paces: @story.size,
      story: @story.sum(),
    }

    @diary.push(Chapter { chase, cell: @cell, ending })
  }

  @story.clear()
  if ending is :found(_) { @followed.clear() }
}

// Tries every walk of up to three paces, and gives the first steps of the best ones.
fn Model.best_casts(self, is_second_try: Bool) -> List<Cell> {
  var ways: List<List<Cell>> = [[@cell]]
  var steps = List<Cell>(), best = (1, -3)
  for paces in 1..=3 {
    ways = ways.flat_map(way => grid.neighbors(way[paces - 1]).map(cell => way + [cell]))
    ways.retain(way => match @village.at(way[paces]) {
      :lawn | :cobbles | :bridge => true
      :kennel | :door(_) => is_second_try
      :stream | :tree => false
    })

    for way in ways {
      worth = (scent_count(@leads(way[paces])), -paces)
      if worth > best { (best, steps) = (worth, []) }
      if worth == best { steps.push(way[1]) }
    }

    ways.retain(way => @village.at(way[paces]) is not :door(_))
  }

  steps
}

// From where he turned, each pace brings him one nearer his kennel by ways that are clear of
// scents, until he's there or they run out.
fn expect_model_trot(morning: Walk, model: Model) {
  (village, turned_after) = (morning.nose.village, way_out(morning).size - 1)
  path = (morning.cells_behind + [morning.cell])[turned_after..]
  scented = List
    .filled_by(grid.cell_count, cell => Cell(cell))
    .filter(cell => not model.leads(cell).is_empty())
  needed = fewest_paces_home(village, path[0], avoided: scented)
  expect path.size - 1 == min(needed else 0, 120 - turned_after)
  for i in 1..path.size {
    expect grid.distance(path[i - 1], path[i]) == 1
    expect village.at(path[i]) is :lawn | :cobbles | :bridge | :kennel and not scented.has(path[i])
  }

  expect fewest_paces_home(village, morning.cell, avoided: scented)
    == needed.map(paces => paces - (path.size - 1))
  expect (morning.trot() == :waited)
    == (turned_after < 120 and needed is none and fewest_paces_home(village, path[0]) is not none)
}

fn expect_model_morning(village: Village) {
  var walk = at_dawn(village)
  prints = copy walk.nose.trails.prints
  prints_at = List.filled_by(grid.cell_count, cell => prints.filter(print => print.cell == cell))
  var model = Model { village, prints_at, cell: village.kennel }
  for _ in 0..120 {
    walk.advance()
    leads = model.leads(model.cell).sorted_by(lead => -lead.strength)
    if leads.first() is some(lead) {
      model.follow(lead)
    } else if walk.turn is not none {
      expect model.best_casts(false).is_empty() and model.best_casts(true).is_empty()
      break
    } else {
      first_try = model.best_casts(false)
      expect (if first_try.is_empty() { model.best_casts(true) } else { first_try }).has(walk.cell)
      model.cell = walk.cell
    }

    expect walk.cell == model.cell
  }

  morning = morning_in(village)
  expect way_out(morning) == way_out(walk) and way_out(morning).last() == model.cell
  expect_model_trot(morning, model)
  expect morning.chapters == model.diary
  expect morning.score()
    == model.diary.sum(entry => if entry.ending is :found(points) { points } else { 0 })
}

test "each pace, the diary and the score agree with a plain model" (seed: u32) {
  expect_model_morning(each(both_ways(seed)))
}

test "the model agrees on the first village and on each puzzle" {
  expect_model_morning(first_village)
  expect_model_morning(first_village_with([(at(14, 6), :bridge)]))
  for puzzle in puzzles.all { expect_model_morning(puzzle.start) }
}

fn has_scent_over_open_ground(walk: Walk) -> Bool {
  var cells = [walk.cell].list()
  for _ in 0..3 {
    around = cells.flat_map(grid.neighbors)
    cells += around.filter(cell => walk.nose.village.at(cell) is :lawn | :cobbles | :bridge)
  }

  walk.nose.scented_cells().any(cell => cells.has(cell))
}

// A morning up to where his first cast finds nothing. The rest of it may only add to the score.
fn until_second_cast(village: Village) -> Walk {
  var walk = at_dawn(village)
  while walk.paces() < 120 and has_scent_over_open_ground(walk) {
    walk.advance()
    expect walk.turn is none
  }

  var whole = copy walk
  whole.finish()
  expect whole.score() >= walk.score()
  walk
}

fn paces_and_score(village: Village) -> (Int, Int) {
  walk = until_second_cast(village)
  (walk.paces(), walk.score())
}

// These were recorded before errands could be planned.
const usual_mornings: List<(Int, Int)> = [
  (95, 585), (69, 328), (47, 188), (95, 477), (88, 261), (40, 260), (66, 270), (62, 372),
  (76, 400), (0, 0), (45, 273), (75, 392), (92, 395), (54, 329), (0, 0), (61, 368),
  (0, 0), (120, 421), (75, 275), (120, 297), (89, 219), (44, 255), (0, 0), (78, 165),
  (59, 263), (71, 279), (53, 379), (71, 386), (0, 0), (64, 329), (92, 357), (75, 383),
  (60, 412), (47, 304), (51, 327), (90, 442), (44, 299), (78, 497), (0, 0), (0, 0),
]

test "until he casts again, a village with the usual errands has the paces and the score that it always had" {
  for seed, morning in usual_mornings { expect paces_and_score(scattered(u32(seed))) == morning }
  expect puzzles.all.map(puzzle => paces_and_score(puzzle.start))
    == [(13, 28), (6, 12), (0, 0), (8, 32), (36, 171), (62, 436)]
}

// A number that changes if any pace of these mornings does, up to his second cast.
fn fingerprint(villages: [Village]) -> Int {
  var mixed = 0
  for village in villages {
    walk = until_second_cast(village)
    for number in way_out(walk).map(cell => Int(cell)) + [walk.score()] {
      mixed = (mixed * 1009 + number + 1) % 1_000_000_007
    }
  }

  mixed
}

// These were recorded before he could trot home.
test "until he casts again, a morning goes through the cells that it always did, for the same score" {
  expect fingerprint(List.filled_by(40, seed => u32(seed)).flat_map(both_ways)) == 512649314
  expect fingerprint(puzzles.all.map(puzzle => puzzle.start) + [first_village]) == 87342430
}
