import test_tabs { wait }
import ./helpers { color_of, open_clearing, open_page, shows_color, thickness_of, wait_for_paint }

with test_tabs

test "the nose's view darkens the whole village, and lifts again" {
  tab = open_page()
  tab.click("Nose’s view")
  wait_for_paint()
  expect color_of(tab, 13.0, 0.0).g < 60
  tab.click("Nose’s view")
  wait_for_paint()
  expect color_of(tab, 13.0, 0.0).g > 150
}

// Bram walks along row 1 from the bakery to Ada's, and never goes near Cora's side of the stream.
test "a scent's ribbon shows where it was carried, and nowhere else" {
  tab = open_page()
  tab.click("sausages")
  wait_for_paint()
  expect shows_color(tab, 5, 1, Source.butcher.color)
  expect not shows_color(tab, 5, 2, Source.butcher.color)
  expect not shows_color(tab, 5, 1, Source.bakery.color)
  tab.click("warm bread")
  wait_for_paint()
  expect shows_color(tab, 5, 1, Source.bakery.color)
}

// Five seconds into the day it's evening, and Finn has just brought the cheese home.
test "a ribbon is painted thinner at dawn than it was in the evening" {
  tab = open_clearing(["FoooooYk", "........"])
  tab.click("ripe cheese")
  tab.click("Skip to breakfast")
  tab.click("Start a new day")
  wait(5s)
  tab.click("Pause")
  wait_for_paint()
  in_evening = thickness_of(tab, 3, 0, Source.dairy.color)
  tab.click("Skip to dawn")
  wait_for_paint()
  expect 0 < thickness_of(tab, 3, 0, Source.dairy.color) < in_evening
}
