import ./first_village { first_village }
import ./helpers { scattered }

test "a village reads back as it was written" (seed: u32) {
  expect parse(write(scattered(seed))) == scattered(seed)
  expect parse_link(write_for_link(scattered(seed))) == scattered(seed)
}

test "text that isn't a whole village is refused" {
  expect parse("kK" + ".".repeat(174)) is not none
  expect parse("kK") is none
  expect parse(each("..K", "kkK", "kKK", "k?K", "ké") + ".".repeat(173)) is none
}

test "a village with the usual errands has the link that it always had" {
  link = "ttggggtggggwggtttgAgggggKggwgggtgggggggggggwgCgggggggoogggwwgggggtggooooooHooggtggggg"
    + "oogggwggggggBggggggggwwwwwwggggggggggwwgggggggkgggUgggwggSgtggggggggggwwggtttggtggggDggwgtt"
  expect write_for_link(first_village) == link and parse_link(link) == first_village
}
