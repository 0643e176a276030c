import ./first_village { first_village }
import ./helpers { clearing, morning_in, replanned, scattered }

test "a village reads back as it was written" (seed: u32) {
  expect parse(write(scattered(seed))) == scattered(seed)
  expect parse_link(write_for_link(scattered(seed))) == scattered(seed)
}

test "text that isn't a whole village is refused" {
  expect parse("kK" + ".".repeat(174)) is not none
  expect parse("kK") is none
  expect parse(each("..K", "kkK", "kKK", "k?K", "ké") + ".".repeat(173)) is none
}

// This guards the links that people have already shared.
test "a village with the usual errands has a link that's just its map" {
  link = "ttggggtggggwggtttgAgggggKggwgggtgggggggggggwgCgggggggoogggwwgggggtggooooooHooggtggggg"
    + "oogggwggggggBggggggggwwwwwwggggggggggwwgggggggkgggUgggwggSgtggggggggggwwggtttggtggggDggwgtt"
  expect write_for_link(first_village) == link and parse_link(link) == first_village
}

test "a village that's shared or saved has the same errands, and the same morning" (seed: u32) {
  village = replanned(scattered(seed), seed)
  shared = parse_link(write_for_link(village)) else panic("the link was refused")
  expect shared == village and morning_in(shared) == morning_in(village)
  expect with_errands(drawn(write(village)), write_errands(village)) == village
}

test "a link that's cut short anywhere is refused" (seed: u32) {
  link = write_for_link(replanned(scattered(seed), seed))
  for size in 0..link.size { expect parse_link(link.first_bytes(size)) is none }
}

fn plans_in(errands: Str) -> List<Plan>? {
  parse_link(errands + write_for_link(clearing(["kABK"])))?.plans
}

test "a link's errands may call anywhere, or nowhere" {
  expect plans_in("A22FBYKxB09x")
    == [
      Plan { resident: :ada, hour: 22, calls: [:finn, :bram, :dairy, :bakery] },
      Plan { resident: :bram, hour: 9, calls: [] },
    ] + usual_plans[2..]
}

test "a link is refused whole if the page wouldn't let its errands be planned" {
  hours = ["B08Kx", "B23Kx", "B-9Kx", "B+9Kx", "B9Kx", "BKx"]
  calls = ["B12KSUYAx", "B12KSKx", "B12Bx", "B12kx", "B12éx"]
  residents = ["C12Kx", "K12Sx", "Z12Kx", "A17Kx", "é1x", "x"]
  expect plans_in("A16Kx") is not none
  expect plans_in("A16Kx" + each(hours[..] + calls + residents)) is none
}
