import test_tabs { wait }
import ./helpers {
  color_of, open_clearing, open_page, play_a_day, shows_color, stripe_of, text_of, use_tool,
  wait_for_paint,
}

with test_tabs

test "the nose's view darkens the whole village, and lifts again" {
  tab = open_page()
  tab.click("Nose’s view")
  wait_for_paint()
  expect color_of(tab, 13.0, 0.0).g < 60
  tab.click("Nose’s view")
  wait_for_paint()
  expect color_of(tab, 13.0, 0.0).g > 150
}

// Bram walks along row 1 from the bakery to Ada's, and never goes near Cora's side of the stream.
test "a scent's ribbon shows where it was carried, and nowhere else" {
  tab = open_page()
  tab.click("sausages")
  wait_for_paint()
  expect shows_color(tab, 5, 1, Source.butcher.color)
  expect not shows_color(tab, 5, 2, Source.butcher.color)
  expect not shows_color(tab, 5, 1, Source.bakery.color)
  tab.click("warm bread")
  wait_for_paint()
  expect shows_color(tab, 5, 1, Source.bakery.color)
}

test "a scent stays picked out until a day begins without its source" {
  set_time_limit(120s)
  pressed = ".legend [aria-pressed=true]"
  tab = open_page()
  tab.click("herring")
  use_tool(tab, "Clear", [(14, 8)])
  expect text_of(tab, pressed) == "herring"
  play_a_day(tab)
  expect text_of(tab, ".score, p.progress") == "Score: 187 | 6 of 6 traced · 56 of 120 paces"
  expect not tab.is_visible("herring") and text_of(tab, pressed) == ""
  wait_for_paint()
  expect shows_color(tab, 5, 1, Source.bakery.color)
}

// Five seconds into the day it's evening, and Finn has just brought the cheese home.
test "a ribbon is painted thinner at dawn than it was in the evening" {
  tab = open_clearing(["FoooooYk", "........"])
  tab.click("ripe cheese")
  tab.click("Skip to breakfast")
  tab.click("Start a new day")
  wait(5s)
  tab.click("Pause")
  wait_for_paint()
  in_evening = stripe_of(tab, 3, 0, Source.dairy.color).size
  tab.click("Skip to dawn")
  wait_for_paint()
  expect 0 < stripe_of(tab, 3, 0, Source.dairy.color).size < in_evening
}

// Each is picked out in turn, since one ribbon's halo tints the other.
test "two scents on one path keep to their own lanes" {
  tab = open_clearing(["A.......Kk", ".........."])
  tab.set_reduced_motion(true)
  tab.click("warm bread")
  wait_for_paint()
  bread = [3, 4, 5].map(x => stripe_of(tab, x, 0, Source.bakery.color))
  tab.click("lavender")
  wait_for_paint()
  lavender = [3, 4, 5].map(x => stripe_of(tab, x, 0, Source.ada.color))
  for i in 0..3 {
    expect bread[i].last() is some(above) and lavender[i].first() is some(below) and above < below
  }
}
