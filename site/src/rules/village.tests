import ./helpers { clearing }

test "a building that's placed again moves, and leaves a lawn" {
  var village = clearing(["kKoo"])
  village.put(2, :door(:bakery))
  village.put(3, :kennel)
  expect village == clearing(["..Kk"])
  expect village.kennel == 3 and village.door_of(:bakery) == 2
}

test "nothing is built over a building" {
  var village = clearing(["kKA"])
  village.put(1, :stream)
  village.put(0, :door(:ada))
  expect village == clearing(["kKA"])
}

test "anything but the kennel can be cleared" {
  var village = clearing(["kK~A"])
  for cell in 0..3 { village.clear(cell) }
  expect village.differences(clearing(["kK~A"])) == [1, 2]
  expect village == clearing(["k..A"]) and village.sources() == [:ada]
}
