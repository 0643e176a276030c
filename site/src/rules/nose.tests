import ./helpers { at, at_dawn, clearing, first_village_with, morning_in, print_of }
import ./tally { Find }

fn nose_over(rows: [Str], prints: [Print]) -> Nose {
  var trails = Trails()
  trails.add(prints)
  Nose(clearing(rows), trails)
}

test "at a fork he takes the strongest scent, until he has traced it" {
  var nose = nose_over(["k..."], [print_of(:bakery, 1, 2, 400), print_of(:dairy, 3, 2, 401)])
  expect nose.strongest_lead(2)?.from == 3
  nose.tally.add(Find { source: :dairy, story: 0 })
  expect nose.strongest_lead(2)?.from == 1
}

test "of two scents that are just as strong, he takes the one that was laid first" {
  nose = nose_over(["k..."], [print_of(:dairy, 3, 2, 400), print_of(:bakery, 1, 2, 400)])
  expect nose.strongest_lead(2)?.scent == :dairy
}

test "a print that has faded, or that came out of the water, is no lead" {
  nose = nose_over(["k~.."], [print_of(:bakery, 1, 2, 900), print_of(:dairy, 3, 2, 0)])
  expect nose.strongest_lead(2) is none
}

test "a stretch that he has followed is closed both ways, but only for that scent" {
  prints = [print_of(:dairy, 1, 2, 900), print_of(:dairy, 2, 1, 800), print_of(:bakery, 1, 2, 5)]
  var nose = nose_over(["k..."], prints)
  nose.followed.add(stretch_of(prints[0]))
  expect prints.map(print => nose.is_lead(print)) == [false, false, true]
}

test "he casts toward two faint scents rather than one strong one" {
  prints = [print_of(:ada, 1, 2, 5), print_of(:dairy, 1, 2, 5), print_of(:bakery, 7, 6, 900)]
  expect nose_over([".....k.."], prints).cast_about(5) == 4
}

test "he casts up to a door or over his kennel, but not through a door" {
  expect nose_over(["k..A."], [print_of(:dairy, 4, 3, 500)]).cast_about(0) == 1
  expect nose_over([".k..."], [print_of(:dairy, 4, 3, 500)]).cast_about(0) == 1
  expect nose_over(["kA..."], [print_of(:dairy, 4, 3, 500)]).cast_about(0) is none
}

test "a scent on open ground comes before a nearer and richer one at a door" {
  prints = [print_of(:ada, 1, 2, 900), print_of(:dairy, 1, 2, 900), print_of(:bakery, 7, 6, 5)]
  expect nose_over(["..Ak...."], prints).cast_about(3) == 4
}

test "he casts three paces, and not across water" {
  expect nose_over(["k....."], [print_of(:ada, 4, 3, 500)]).cast_about(0) == 1
  expect nose_over(["k....."], [print_of(:ada, 5, 4, 500)]).cast_about(0) is none
  expect nose_over(["k.~..."], [print_of(:ada, 4, 3, 500)]).cast_about(0) is none
}

test "he casts up to a door, and coming to it that way doesn't score it" {
  var walk = at_dawn(clearing(["kAK"]))
  walk.advance()
  expect walk.cell() == 1 and walk.score() == 0
  walk.finish()
  expect walk.diary.chapters.map(chapter => chapter.ending) == [:found(12), :found(11)]
}

test "his fourth pace is a cast up to Ada's door, and his fifth follows her lavender out" {
  var village = Village(at(3, 8))
  village.put(at(4, 7), :door(:ada))
  village.put(at(2, 7), :door(:bakery))
  village.put(at(3, 7), :cobbles)
  var walk = at_dawn(village)
  for _ in 0..4 { walk.advance() }
  expect walk.cell() == at(4, 7) and walk.score() == 11
  expect walk.nose.strongest_lead(walk.cell())?.scent == :ada
  walk.advance()
  expect walk.cell() == at(3, 7) and walk.score() == 11
}

test "with only the bakery's door in reach at dawn, he goes all round the village" {
  walk = morning_in(first_village_with([(at(10, 0), :kennel)]))
  expect (walk.turn?.cell, walk.turn?.paces) == (some(at(1, 6)), some(65))
}

test "he crosses his kennel to a scent beyond it" {
  walk = morning_in(first_village_with([(at(13, 8), :kennel)]))
  expect (walk.turn?.cell, walk.turn?.paces) == (some(at(12, 7)), some(20))
  expect walk.path[6..10] == [at(13, 10), at(13, 9), at(13, 8), at(13, 7)]
  expect (walk.score(), walk.paces()) == (17, 22)
}
