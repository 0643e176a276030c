import ./rules/helpers { clearing, morning_in, scattered }
import ./rules/puzzles

test "each source that he missed gets the right reason" {
  expect why_missed(morning_in(clearing(["A..Y", "tk"])), :dairy) == "nobody carried its scent"
  expect why_missed(morning_in(clearing(["A..~.K", "tk"])), :bakery) == "he lost its trail"
  expect why_missed(morning_in(clearing(["A..Ktk"])), :bakery) == "he never got on to its trail"
}

// The long wade washes the bread off Ada's shoes, so its only print is on the cobbles.
test "a scent that has faded everywhere is said to have gone" {
  expect why_missed(morning_in(clearing(["A~~~~~~~~~~o~Kk"])), :bakery)
    == "its trail had gone by dawn"
}

// Ada does go to the bakery, but eleven steps through the water leave nothing on her shoes.
test "a scent that was washed off isn't said to be one that nobody carried" {
  walk = morning_in(clearing(["A~~~~~~~~~~~K", "k"]))
  expect why_missed(walk, each(:ada, :bakery)) == "the water washed its scent away"
}

test "a source that he had no time for is put down to breakfast" {
  walk = morning_in(scattered(223))
  expect walk.paces() == 120 and walk.missed().has(:ada)
  expect why_missed(walk, :ada) == "breakfast came first"
}

// In this village he sets off after the mint tea from the dairy, and then turns off after the
// roses.
test "a scent that he left for another isn't said to be one that he never met" {
  expect why_missed(morning_in(puzzles.all[5].start), :dev) == "a stronger scent led him away"
}

test "a chapter says how far he went, on whose trail, and what he passed over" {
  expect morning_in(clearing(["A...K", "tk"])).chapters.map(detail) == [
    "1 pace. Ada had carried it. At a fork, it beat the warm bread.",
    "4 paces. Ada had carried it.",
  ]
}

expect [0, 1, 10, 11, 1000].map(strength => percent(strength)) == [0, 1, 1, 2, 100]
