import ./helpers { at, clearing, scattered }

test "a resident goes out of the way to walk on cobbles" {
  village = clearing(["A....Kk", "oooooo"])
  expect easiest(village, 0, 5) == [16, 17, 18, 19, 20, 21, 5]
}

test "a resident uses a bridge that's near, and wades if it's far" {
  near = clearing(["A.~.Kk", "..H.."])
  far = clearing(["A.~.Kk", "..~..", "..~..", "..H.."])
  expect easiest(near, 0, 4)?.has(at(2, 1)) == true
  expect easiest(far, 0, 4) == [1, 2, 3, 4]
}

test "there's no way through a tree or a building" {
  expect easiest(clearing([each("A.t.Kk", "A.B.Kk", "A.k.K")]), 0, 4) is none
}

fn model_effort(village: Village, cell: Cell, goal: Cell) -> Int? {
  match village.at(cell) {
    :lawn => 5
    :cobbles | :bridge => 2
    :stream => 25
    :kennel | :door(_) if cell == goal => 5
    else => none
  }
}

// A plain model, which goes over the whole map until it finds no easier way to anywhere.
fn least_effort(village: Village, start: Cell, goal: Cell) -> Int? {
  var least = List<Int?>.filled(grid.cell_count, none)
  least[start] = 0
  loop {
    before = copy least
    for from in 0..grid.cell_count {
      so_far = before[from] else continue
      for cell in grid.neighbors(from) {
        effort = so_far + (model_effort(village, cell, goal) else continue)
        least[cell] = min(effort, least[cell] else effort)
      }
    }

    if least == before { return least[goal] }
  }
}

test "a route takes the least effort that a plain model finds" (
  seed: u32,
  start: Cell,
  goal: Cell,
) {
  village = scattered(seed)
  effort = easiest(village, start, goal)
    ?.sum(cell => model_effort(village, cell, goal) else panic("that's in the way"))
  expect effort == least_effort(village, start, goal)
}
