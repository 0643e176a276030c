import ./helpers { after_click, clearing }

fn after_drag(row: Str, tool: Tool, from: Cell, to: Cell) -> Village? {
  village = clearing([row])
  var stroke = Stroke(village, try tool.work_at(village, from), from)
  for cell in [from] + stroke.way_to(to) { stroke.reach(cell) }
  stroke.after
}

test "cobbles bridge a stream, and pass a building by" {
  expect after_drag("k.~HK..", :cobbles, 1, 5) == clearing(["koHHKo."])
}

test "a carried building changes only where it was and where it's put" {
  var stroke = Stroke(clearing(["kKo~."]), :carry(:door(:bakery)), 1)
  for cell in 1..=4 { stroke.reach(cell) }
  expect stroke.after == clearing(["k.o~K"])
  stroke.reach(0)
  expect stroke.after == stroke.before
}

test "a new home goes to the first neighbor who has none" {
  expect after_drag("kAC.", :home, 3, 3) == clearing(["kACB"])
  expect after_drag("kABCDEF.", :home, 7, 7) is none
}

test "a second bakery is the first one moved" {
  expect after_drag("kK.", :bakery, 2, 2) == clearing(["k.K"])
}

test "paint leaves no gaps, however fast the pointer goes" (from: Cell, to: Cell) {
  cells = [from] + grid.line(from, to)
  expect cells.last() == to
  for i in 1..cells.size { expect grid.distance(cells[i - 1], cells[i]) == 1 }
}

test "in a puzzle, a building that's moved leaves what the puzzle began with" {
  ground = each("o", "~", "H", "t", ".")
  start = clearing(["k{ground}.K"])
  expect after_click(clearing(["kA.K"]), :carry(:door(:ada)), 2, puzzle_start: start)
    == clearing(["k{ground}AK"])
  expect after_click(start, :carry(:door(:bakery)), 2, puzzle_start: start)
    == clearing(["k{ground}K."])
}
