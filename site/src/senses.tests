import test_tabs
import ./helpers { color_of, open_page, shows_color, wait_for_paint }

with test_tabs

test "the nose's view darkens the whole village, and lifts again" {
  tab = open_page()
  tab.click("Nose’s view")
  wait_for_paint()
  expect color_of(tab, 13.0, 0.0).g < 60
  tab.click("Nose’s view")
  wait_for_paint()
  expect color_of(tab, 13.0, 0.0).g > 150
}

// Bram walks along row 1 from the bakery to Ada's, and never goes near Cora's side of the stream.
test "a scent's ribbon shows where it was carried, and nowhere else" {
  tab = open_page()
  tab.click("sausages")
  wait_for_paint()
  expect shows_color(tab, 5, 1, Source.butcher.color)
  expect not shows_color(tab, 5, 2, Source.butcher.color)
  expect not shows_color(tab, 5, 1, Source.bakery.color)
  tab.click("warm bread")
  wait_for_paint()
  expect shows_color(tab, 5, 1, Source.bakery.color)
}
