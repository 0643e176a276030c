import ./helpers { clearing, morning_in }

fn story_of(rows: [Str]) -> List<(Source, Ending)> {
  morning_in(clearing(rows)).diary.chapters.map(chapter => (chapter.chase.scent, chapter.ending))
}

test "a source is worth ten, and a point for each scent under each pace to it" {
  // One pace over two scents leads to the bakery. Its doorstep has only Ada's lavender, and then
  // come three paces over both.
  expect story_of(["A...K", "tttk"]) == [(:bakery, :found(12)), (:ada, :found(17))]
  expect morning_in(clearing(["A...K", "tttk"])).score() == 29
}

test "two scents that lead the same way aren't a fork" {
  // Ada brings both the bread and the herring home along the same row.
  chapters = morning_in(clearing(["A...K.S", "tk"])).diary.chapters
  expect chapters[1].chase.scent == :bakery and chapters[1].chase.passed_over is none
}

test "water breaks a trail, and a bridge carries it over" {
  expect story_of(["F..~.Y", "tk"]) == [(:finn, :found(12)), (:dairy, :water)]

  // Finn brought both scents home, so all five paces from his door are over two.
  expect story_of(["F..H.Y", "tk"]) == [(:finn, :found(12)), (:dairy, :found(20))]
}

test "he picks a trail up again beyond the cobbles, but the story so far is lost" {
  expect story_of(["A..o.K", "tk"])
    == [(:ada, :found(12)), (:bakery, :faded), (:bakery, :found(12))]
}

// He follows the bread along the top row, and turns off to Ada's. From her door, it leads him back
// to the top row, which is open to him again.
test "a trail that he takes up again after a find is one story" {
  expect story_of(["....S.", "t.A..k", "K.t..."])
    == [(:fish_stall, :found(13)), (:ada, :found(22)), (:bakery, :found(22))]
}

// Ada wades out of her door and back. From the water's edge, her way home leads him round by both
// shops, to where he began.
test "a trail that leads only where he has already followed it gets a chapter" {
  expect story_of(["....~A", ".~K..k", "..S..."])
    == [(:fish_stall, :found(16)), (:bakery, :found(12)), (:ada, :gave_up)]
}

test "a shop that nobody visits scores nothing, even next door" {
  expect story_of(["A..", "kY."]) == []
}
