import ../rules/clock
import ../rules/helpers { at_dawn, clearing, scattered }
import ../rules/round { Round }
import ./names

fn bread_ribbons(row: Str) -> List<List<Int>> {
  ribbons = ribbons_of(at_dawn(clearing([row])).nose.trails.prints)
  ribbons
    .filter(ribbon => ribbon.scent == :bakery)
    .map(ribbon => ribbon.prints.map(print => Int(print.cell)))
}

test "a ribbon runs on over grass, and breaks at water and where it has faded" {
  expect bread_ribbons("A....Kk") == [[4, 3, 2, 1, 0]]
  expect bread_ribbons(each("A.~..Kk", "A.o..Kk")) == [[4, 3], [1, 0]]
}

// The ribbons sway as the day goes on.
fn scene_of(round: Round, nose_radius: F64 = 0.0) -> Scene {
  Scene {
    village: round.day.village,
    round,
    is_changed_since_round: false,
    seconds: F64(round.day.tick),
    nose_radius,
    spotlight: none,
    cursor: none,
    planned: [],
    name_size: names.usual_size,
  }
}

test "a ribbon is narrower all along for each bit of strength that it loses" {
  round = Round.at_dawn(clearing(["A..Kk"]))
  scene = scene_of(round, nose_radius: each(0.0, 22.0))
  var ribbon = copy ribbons_of(round.day.trails.prints)[0]
  var weaker = samples_of(scene, ribbon, 0.0).map(_ => 0.0)
  for strength in 1..=full_strength {
    for edit print in ribbon.prints { print.strength = strength }
    widths = samples_of(scene, ribbon, 0.0).map(sample => sample.width)
    for i, width in widths { expect width > weaker[i] }
    weaker = widths
  }
}

test "one faint print narrows its ribbon over its own cell, and nowhere else" {
  round = Round.at_dawn(clearing(["A..Kk"]))
  var ribbon = copy ribbons_of(round.day.trails.prints)[0]
  before = samples_of(scene_of(round), ribbon, 0.0)
  ribbon.prints[1].strength = 1
  for i, sample in samples_of(scene_of(round), ribbon, 0.0) {
    // Three samples lead out of the bakery's door, and then each print has six.
    expect if 9 <= i < 15 { sample.width < before[i].width } else { sample == before[i] }
  }
}

// The width at the middle of each print, by its scent, carrier and step.
fn widths_in(round: Round) -> Map<(Source, Source, Int), F64> {
  var widths = Map<(Source, Source, Int), F64>()
  for ribbon in ribbons_of(round.day.trails.prints) {
    from_end = samples_of(scene_of(round), ribbon, 0.0).reversed()
    for i, print in ribbon.prints.reversed() {
      widths[(print.scent, print.carrier, print.step)] = from_end[3 + 6 * i].width
    }
  }

  widths
}

fn expect_only_narrowing(take round: Round, from_tick: Int) {
  while round.day.tick < from_tick { round.play(0.2) }
  var before = widths_in(round)
  while round.phase() == :errands {
    round.play(0.5)
    after = widths_in(round)
    for place, width in after { expect width < before[place] }
    before = after
  }
}

test "a ribbon on grass gets no wider when the cobbles before it lose the scent" {
  expect_only_narrowing(Round(clearing(["A..oo...Kk"])), clock.tick_at(12))
}

test "every ribbon narrows through the night" (seed: u32) {
  expect_only_narrowing(Round(scattered(seed)), clock.bedtime)
}

test "digging up a cell leaves the rest of each ribbon as wide as it was" {
  var round = Round.at_dawn(clearing(["A......Kk"]))
  round.skip_phase()
  before = widths_in(round)
  round.dig_up(3)
  expect widths_in(round).size == before.size - 3
  for place, width in widths_in(round) { expect (width - before[place]).abs() < 1e-9 }
}
