import ./helpers { clearing }

test "a building that's placed again moves, and leaves a lawn" {
  var village = clearing(["kKoo"])
  village.put(2, :door(:bakery))
  village.put(3, :kennel)
  expect village == clearing(["..Kk"])
  expect village.kennel == 3 and village.door_of(:bakery) == 2
}

test "nothing is built over a building" {
  var village = clearing(["kKA"])
  village.put(1, :stream)
  village.put(0, :door(:ada))
  expect village == clearing(["kKA"])
}

test "anything but the kennel can be cleared" {
  var village = clearing(["kK~A"])
  for cell in 0..3 { village.clear(cell) }
  expect village.differences(clearing(["kK~A"])) == [1, 2]
  expect village == clearing(["k..A"]) and village.sources() == [:ada]
}

const late_call = Plan { resident: :ada, hour: 22, calls: [:bram, :finn, :dairy, :bakery] }

test "a home keeps its errands when it's moved, and forgets them when it's cleared" {
  var village = clearing(["kAB."])
  village.set_plan(late_call)
  village.put(3, :door(:ada))
  village.clear(2)
  expect village.plans == [late_call] + usual_plans[1..]
  village.clear(3)
  village.put(3, :door(:ada))
  expect village == clearing(["k..A"])
}

test "a plan that the page wouldn't offer changes nothing" {
  var village = clearing(["kAK"])
  village.set_plan(
    each(
      Plan { ..late_call, hour: 8 },
      Plan { ..late_call, hour: 23 },
      Plan { ..late_call, calls: late_call.calls + [:cora] },
      Plan { ..late_call, calls: [:dairy, :bram, :dairy] },
      Plan { ..late_call, calls: [:ada] },
      Plan { ..late_call, resident: :cora },
      Plan { resident: :bakery, hour: 9, calls: [] },
    )
  )
  expect village == clearing(["kAK"])
}
