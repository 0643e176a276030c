import ./helpers { clearing, print_of }
import ./tally { Find }

fn nose_over(rows: [Str], prints: [Print]) -> Nose {
  var trails = Trails()
  trails.add(prints)
  Nose(clearing(rows), trails)
}

test "at a fork he takes the strongest scent, until he has traced it" {
  var nose = nose_over(["k..."], [print_of(:bakery, 1, 2, 400), print_of(:dairy, 3, 2, 401)])
  expect nose.strongest_lead(2)?.from == 3
  nose.tally.add(Find { source: :dairy, story: 0 })
  expect nose.strongest_lead(2)?.from == 1
}

test "of two scents that are just as strong, he takes the one that was laid first" {
  nose = nose_over(["k..."], [print_of(:dairy, 3, 2, 400), print_of(:bakery, 1, 2, 400)])
  expect nose.strongest_lead(2)?.scent == :dairy
}

test "a print that has faded, or that came out of the water, is no lead" {
  nose = nose_over(["k~.."], [print_of(:bakery, 1, 2, 900), print_of(:dairy, 3, 2, 0)])
  expect nose.strongest_lead(2) is none
}

test "a stretch that he has followed is closed both ways, but only for that scent" {
  prints = [print_of(:dairy, 1, 2, 900), print_of(:dairy, 2, 1, 800), print_of(:bakery, 1, 2, 5)]
  var nose = nose_over(["k..."], prints)
  nose.followed.add(stretch_of(prints[0]))
  expect prints.map(print => nose.is_lead(print)) == [false, false, true]
}

test "he casts toward two faint scents rather than one strong one" {
  prints = [print_of(:ada, 1, 2, 5), print_of(:dairy, 1, 2, 5), print_of(:bakery, 7, 6, 900)]
  expect nose_over([".....k.."], prints).cast_about(5) == 4
}

test "he casts up to a door or over his kennel, but not through a door" {
  expect nose_over(["k..A."], [print_of(:dairy, 4, 3, 500)]).cast_about(0) == 1
  expect nose_over([".k..."], [print_of(:dairy, 4, 3, 500)]).cast_about(0) == 1
  expect nose_over(["kA..."], [print_of(:dairy, 4, 3, 500)]).cast_about(0) is none
}

test "a scent on open ground comes before a nearer and richer one at a door" {
  prints = [print_of(:ada, 1, 2, 900), print_of(:dairy, 1, 2, 900), print_of(:bakery, 7, 6, 5)]
  expect nose_over(["..Ak...."], prints).cast_about(3) == 4
}

test "he casts three paces, and not across water" {
  expect nose_over(["k....."], [print_of(:ada, 4, 3, 500)]).cast_about(0) == 1
  expect nose_over(["k....."], [print_of(:ada, 5, 4, 500)]).cast_about(0) is none
  expect nose_over(["k.~..."], [print_of(:ada, 4, 3, 500)]).cast_about(0) is none
}
