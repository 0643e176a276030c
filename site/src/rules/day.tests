import ./grid
import ./helpers { both_ways, clearing }
import ./source { Source }

fn day_after(ticks: Int, rows: [Str]) -> Day {
  var day = Day(clearing(rows))
  for _ in 0..ticks { day.advance() }
  day
}

fn smells(day: Day, cell: Cell) -> List<(Source, Int)> {
  day.trails.sniff(cell).map(whiff => (whiff.scent, Int(whiff.strength)))
}

// Ada leaves at tick 12. She takes three steps to the bakery, and stays for three ticks.
test "there's no bread on the way to the bakery, only on the way back" {
  expect smells(day_after(12, ["A..Kk"]), 1) == []
  expect smells(day_after(14, ["A..Kk"]), 2) == [(:ada, 940)]
  expect smells(day_after(19, ["A..Kk"]), 2) == [(:bakery, 970), (:ada, 935)]
}

test "a print points back to the cell that its carrier left, and on to the next" {
  bread = day_after(clock.dawn, ["A..Kk"]).trails.prints.filter(print => print.scent == :bakery)
  expect bread.map(print => (print.from, print.cell, print.to)) == [(3, 2, 1), (2, 1, 0), (1, 0, 0)]
}

test "standing at a door leaves no more prints" {
  expect day_after(each(15, 16, 17, 18), ["A..Kk"]).trails.prints.size == 3
}

test "by dawn a morning's trail is left on the grass, but not on cobbles or water" {
  day = day_after(clock.dawn, ["A.o~.Kk"])
  expect [1, 2, 3, 4].map(cell => smells(day, cell).size) == [2, 0, 0, 2]
}

test "an evening's trail is still on the cobbles at dawn" {
  // Finn steps out at tick 108 and loses 12, and then 155 ticks take 4 each.
  expect smells(day_after(clock.dawn, ["FooYk"]), 1).has((:finn, 368))
}

test "a smell grows only underfoot, and only if that walker has been to its source" (seed: u32) {
  village = each(both_ways(seed))
  var day = Day(village)
  var visited = day.walkers.map(walker => Set.of([village.at(walker.cell())]))
  watched = day.walkers.map(walker => walker.outing.route[walker.outing.route.size / 3])
  while day.tick < clock.bedtime {
    (before, was_at) = (watched.map(cell => smells(day, cell)), day.walkers.map(w => w.cell()))
    day.advance()
    for w, walker in day.walkers { visited[w].add(village.at(walker.cell())) }
    for i, cell in watched {
      for (scent, strength) in smells(day, cell) {
        if before[i].any(smell => smell.0 == scent and smell.1 > strength) { continue }
        expect List
          .filled_by(was_at.size, w => w)
          .any(
            w => was_at[w] != cell
              and day.walkers[w].cell() == cell
              and visited[w].has(:door(scent))
          )
      }
    }
  }
}

// A plain model of what's left at dawn of one step's print. It's none if the step left no print.
fn model_strength(village: Village, outing: errands.Outing, step: Int, scent: Source) -> Int? {
  route = outing.route
  if route[step] == route[step - 1] or village.at(route[step]) == :stream { return none }

  picked_up = try route[..step].find_last_where(cell => village.at(cell) == :door(scent))
  var strength = 1000
  for i in picked_up + 1..=step {
    if route[i] == route[i - 1] { continue }
    strength -= match village.at(route[i]) {
      :cobbles | :bridge => 12
      :stream => 90
      else => 30
    }
  }

  if strength <= 0 { return none }
  ticks = 22 * 12 - outing.leaves_at - step
  max(0, strength - ticks * (if village.at(route[step]) is :cobbles | :bridge { 4 } else { 1 }))
}

test "the trails at dawn agree with a plain model" (seed: u32) {
  village = each(both_ways(seed))
  var expected = Map<(Source, Int, Source), Int>()
  for outing in errands.plan_outings(village) {
    for step in 1..outing.route.size {
      for scent in Source.all {
        strength = model_strength(village, outing, step, scent) else continue
        expected[(outing.resident, step, scent)] = strength
      }
    }
  }

  var day = Day(village)
  day.finish()
  expect day.trails.prints.size == expected.size
  for print in day.trails.prints {
    strength = expected.swap_remove((print.carrier, print.step, print.scent))
    expect strength == print.strength
  }
}
