import ./helpers { at, clearing }

test "a resident goes out of the way to walk on cobbles" {
  village = clearing(["A....Kk", "oooooo"])
  expect easiest(village, 0, 5) == [16, 17, 18, 19, 20, 21, 5]
}

test "a resident uses a bridge that's near, and wades if it's far" {
  near = clearing(["A.~.Kk", "..H.."])
  far = clearing(["A.~.Kk", "..~..", "..~..", "..H.."])
  expect easiest(near, 0, 4)?.has(at(2, 1)) == true
  expect easiest(far, 0, 4) == [1, 2, 3, 4]
}

test "there's no way through a tree or a building" {
  expect easiest(clearing([each("A.t.Kk", "A.B.Kk", "A.k.K")]), 0, 4) is none
}
