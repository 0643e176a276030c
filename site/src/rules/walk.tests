import ./helpers { at, at_dawn, clearing, morning_in, scattered }

fn story_of(rows: [Str]) -> List<(Source, Ending)> {
  morning_in(clearing(rows)).chapters.map(chapter => (chapter.chase.scent, chapter.ending))
}

test "a source is worth ten, and a point for each scent under each pace to it" {
  // One pace over two scents leads to the bakery. Its doorstep has only Ada's lavender, and then
  // come three paces over both.
  expect story_of(["A...K", "tttk"]) == [(:bakery, :found(12)), (:ada, :found(17))]
  expect morning_in(clearing(["A...K", "tttk"])).score() == 29
}

test "which way he turns depends on where he meets the trail" {
  walk = morning_in(clearing(["A...K", "tk"]))
  expect walk.cells_behind + [walk.cell] == [at(1, 1), 1, 0, 1, 2, 3, 4]
  expect walk.chapters.map(chapter => chapter.chase.passed_over) == [some(:bakery), none]
}

test "two scents that lead the same way aren't a fork" {
  // Ada brings both the bread and the herring home along the same row.
  chapters = morning_in(clearing(["A...K.S", "tk"])).chapters
  expect chapters[1].chase.scent == :bakery and chapters[1].chase.passed_over is none
}

test "water breaks a trail, and a bridge carries it over" {
  expect story_of(["F..~.Y", "tk"]) == [(:finn, :found(12)), (:dairy, :water)]

  // Finn brought both scents home, so all five paces from his door are over two.
  expect story_of(["F..H.Y", "tk"]) == [(:finn, :found(12)), (:dairy, :found(20))]
}

test "he picks a trail up again beyond the cobbles, but the story so far is lost" {
  expect story_of(["A..o.K", "tk"])
    == [(:ada, :found(12)), (:bakery, :faded), (:bakery, :found(12))]
}

// He follows the bread along the top row, and turns off to Ada's. From her door, it leads him back
// to the top row.
test "a trail that leads only where he has already followed it gets a chapter" {
  expect story_of(["....S.", "t.A..k", "K.t..."])
    == [(:fish_stall, :found(13)), (:ada, :found(22)), (:bakery, :circled), (:bakery, :found(14))]
}

test "a shop that nobody visits scores nothing, even next door" {
  expect story_of(["A..", "kY."]) == []
}

test "each pace is to a neighboring cell, and each door scores once" (seed: u32) {
  village = scattered(seed)
  var walk = at_dawn(village)
  var doors = List<Cell>()
  while not walk.is_over {
    (cell, score) = (walk.cell, walk.score())
    walk.advance()
    expect grid.distance(cell, walk.cell) == (if walk.is_over { 0 } else { 1 })
    expect village.at(walk.cell) != :tree
    is_new_door = village.at(walk.cell) is :door(_) and not doors.has(walk.cell)
    expect (walk.score() > score) == is_new_door
    if is_new_door { doors.push(walk.cell) }
  }
}
