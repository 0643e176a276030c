import ./helpers { morning_in, scattered }

type FrameRate = Int where 2 <= it <= 120

test "a morning is the same at any frame rate, and wherever it's skipped" (
  seed: u32,
  rate: FrameRate,
  skip_at: u8,
) {
  var round = Round(scattered(seed)), frames = 0
  while round.phase() != :breakfast {
    if frames == skip_at { round.skip_phase() } else { round.play(1.0 / F64(rate)) }
    frames += 1
  }

  expect round.walk == morning_in(scattered(seed))
}
