import ./helpers { clearing, morning_in, scattered }

type FrameRate = Int where 2 <= it <= 120

test "a morning is the same at any frame rate, and wherever it's skipped" (
  seed: u32,
  rate: FrameRate,
  skip_at: u8,
) {
  var round = Round(scattered(seed)), frames = 0
  while round.phase() != :breakfast {
    if frames == skip_at { round.skip_phase() } else { round.play(1.0 / F64(rate)) }
    frames += 1
  }

  expect round.walk == morning_in(scattered(seed))
}

// Ada steps out at tick 12. That step wears 30 off her 1000, and the 251 ticks to dawn take 1 each.
test "he smells what's left at dawn, however much of the day was watched" {
  var round = Round(clearing(["A..Kk"]))
  round.play(each(0.0, 1.5, 20.0, 60.0))
  if round.phase() == :errands { round.skip_phase() }
  expect round.walk?.nose.trails.prints.first()?.strength == 719
}

test "digging after breakfast takes a cell's scent, and leaves the morning as it was" {
  var round = Round.at_dawn(clearing(["A...K", "tk"]))
  round.skip_phase()
  round.dig_up(2)
  expect [1, 2, 3].map(cell => round.day.trails.sniff(cell).size) == [2, 0, 2]
  expect round.walk == morning_in(clearing(["A...K", "tk"]))
}
