import ./helpers { at, clearing, fewest_paces_home, scattered, scattered_over }

test "he goes over lawns, cobbles and bridges" {
  expect shortest_way(clearing(["k.oH."]), [], 4) == [3, 2, 1, 0]
}

test "he goes round a stream, a tree or a building, and has no way if he can't" {
  row = each("k~.", "kt.", "kA.", "kK.")
  expect shortest_way(clearing([row, "..."]), [], 2) == [at(2, 1), at(1, 1), at(0, 1), 0]
  expect shortest_way(clearing([row]), [], 2) is none
}

test "he goes round a cell that he's to avoid, and has no way if he can't" {
  expect shortest_way(clearing(["k..", "..."]), [1], 2) == [at(2, 1), at(1, 1), at(0, 1), 0]
  expect shortest_way(clearing(["k.."]), [1], 2) is none
}

test "he takes the fewest paces, and not the cobbles that a resident would" {
  expect shortest_way(clearing(["k.....", "oooooo"]), [], 5) == [4, 3, 2, 1, 0]
}

test "he may set off from a door, even the one beside his kennel" {
  expect shortest_way(clearing(["k.A"]), [], 2) == [1, 0]
  expect shortest_way(clearing(["kA"]), [], 1) == [0]
}

test "from the kennel, the way has no paces" {
  expect shortest_way(clearing(["k."]), [], 0)?.size == 0
}

test "he can't leave by one edge of the map and come back by the other" {
  expect shortest_way(clearing(["ttttttttttttttt.", "k"]), [], 15) is none
}

test "a way may wind through the whole map" {
  (lane, left, right) = (".".repeat(16), ".", "ttttttttttttttt.")
  maze = clearing(["k{lane[1..]}", right, lane, left, lane, right, lane, left, lane, right, lane])
  expect shortest_way(maze, [], at(0, 10))?.size == 100
}

test "a way home can be walked, and is as short as a plain model's" (
  seed: u32,
  start: Cell,
  avoided: List<Cell>,
) {
  village = each(scattered(seed), scattered_over([:lawn, :cobbles, :bridge, :stream, :tree], seed))
  way = shortest_way(village, avoided, start)
  expect way?.size == fewest_paces_home(village, start, avoided: avoided)
  path = [start] + (way else return)
  expect path.last() == village.kennel
  for i in 1..path.size {
    expect grid.distance(path[i - 1], path[i]) == 1
    expect village.at(path[i]) is not :stream | :tree | :door(_) and not avoided.has(path[i])
  }
}
