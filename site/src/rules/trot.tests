import ./first_village { first_village }
import ./helpers {
  at, at_dawn, clearing, fewest_paces_home, first_village_with, morning_in, scattered,
  scattered_over,
}

test "he goes over lawns, cobbles and bridges" {
  expect shortest_way(clearing(["k.oH."]), [], 4) == [3, 2, 1, 0]
}

test "he goes round a stream, a tree or a building, and has no way if he can't" {
  row = each("k~.", "kt.", "kA.", "kK.")
  expect shortest_way(clearing([row, "..."]), [], 2) == [at(2, 1), at(1, 1), at(0, 1), 0]
  expect shortest_way(clearing([row]), [], 2) is none
}

test "he goes round a cell that he's to avoid, and has no way if he can't" {
  expect shortest_way(clearing(["k..", "..."]), [1], 2) == [at(2, 1), at(1, 1), at(0, 1), 0]
  expect shortest_way(clearing(["k.."]), [1], 2) is none
}

test "he takes the fewest paces, and not the cobbles that a resident would" {
  expect shortest_way(clearing(["k.....", "oooooo"]), [], 5) == [4, 3, 2, 1, 0]
}

test "he may set off from a door, even the one beside his kennel" {
  expect shortest_way(clearing(["k.A"]), [], 2) == [1, 0]
  expect shortest_way(clearing(["kA"]), [], 1) == [0]
}

test "from the kennel, the way has no paces" {
  expect shortest_way(clearing(["k."]), [], 0)?.size == 0
}

test "he can't leave by one edge of the map and come back by the other" {
  expect shortest_way(clearing(["ttttttttttttttt.", "k"]), [], 15) is none
}

test "a way may wind through the whole map" {
  (lane, left, right) = (".".repeat(16), ".", "ttttttttttttttt.")
  maze = clearing(["k{lane[1..]}", right, lane, left, lane, right, lane, left, lane, right, lane])
  expect shortest_way(maze, [], at(0, 10))?.size == 100
}

test "a way home can be walked, and is as short as a plain model's" (
  seed: u32,
  start: Cell,
  avoided: List<Cell>,
) {
  village = each(scattered(seed), scattered_over([:lawn, :cobbles, :bridge, :stream, :tree], seed))
  way = shortest_way(village, avoided, start)
  expect way?.size == fewest_paces_home(village, start, avoided: avoided)
  path = [start] + (way else return)
  expect path.last() == village.kennel
  for i in 1..path.size {
    expect grid.distance(path[i - 1], path[i]) == 1
    expect village.at(path[i]) is not :stream | :tree | :door(_) and not avoided.has(path[i])
  }
}

test "where he runs out of scents he turns for home, and the trot adds only paces" {
  var walk = at_dawn(clearing(["A...K", "tk"]))
  while not walk.has_traced(:bakery) { walk.advance() }
  at_bakery = copy walk
  walk.finish()
  expect at_bakery.turn is none and (walk.turn?.cell, walk.turn?.paces) == (some(4), some(6))
  expect (walk.cell(), walk.paces(), walk.paces_homeward()) == (at(1, 1), 10, 4)
  expect (walk.score(), walk.diary.chapters) == (at_bakery.score(), at_bakery.diary.chapters)
}

test "he turns at Bram's door with two paces left, and stops two short of the kennel" {
  village = first_village_with([(at(12, 3), :door(:elsie)), (at(4, 5), :door(:dairy))])
  walk = morning_in(village)
  expect (walk.turn?.cell, walk.turn?.paces) == (some(at(1, 6)), some(118))
  expect fewest_paces_home(village, walk.cell()) == 2 and walk.trot() == :called_in
}

test "he turns at the fish stall with just enough paces left" {
  village =
    first_village_with([(at(14, 6), :bridge), (at(2, 9), :door(:elsie)), (at(12, 0), :door(:finn))])
  walk = morning_in(village)
  expect (walk.turn?.cell, walk.turn?.paces) == (village.door_of(:fish_stall), some(101))
  expect walk.cell() == village.kennel and walk.trot() == :got_home(19)
}

test "a cell where he's stuck isn't marked, even with a source missed" {
  walk = morning_in(clearing(["SK..A.Y", "t...k"]))
  expect walk.trot() == :no_way and walk.cell() == 0
  expect walk.missed() == [:dairy] and walk.clue() is none
}

test "in the first village he comes home round the herring, in as few paces as over it" {
  walk = morning_in(first_village)
  expect (walk.turn?.cell, walk.turn?.paces) == (some(at(14, 5)), some(46))
  expect walk.score() == 201 and walk.trot() == :got_home(16)
  for (x, y) in [(9, 5), (9, 6), (9, 7), (7, 5), (7, 6), (7, 7)] {
    expect not walk.path[46..].has(at(x, y))
  }
}
