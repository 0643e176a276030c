import ./rules/helpers { clearing, morning_in }

test "each source that he missed gets the right reason" {
  expect why_missed(morning_in(clearing(["A..Y", "tk"])), :dairy) == "nobody carried its scent"
  expect why_missed(morning_in(clearing(["A..~.K", "tk"])), :bakery) == "he lost its trail"
  expect why_missed(morning_in(clearing(["A..Ktk"])), :bakery) == "he never got on to its trail"
}

expect [0, 1, 10, 11, 1000].map(strength => percent(strength)) == [0, 1, 1, 2, 100]
