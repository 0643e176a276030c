import test_tabs { css, wait }
import ./helpers { color_of, name_at, open_page, press_along, text_of, use_tool, wait_for_paint }

with test_tabs

test "the stream is blue and the lawn is green" {
  tab = open_page()
  wait_for_paint()
  (stream, lawn) = (color_of(tab, 11.0, 1.0), color_of(tab, 13.0, 0.0))
  expect stream.b > stream.g and lawn.g > lawn.b
}

test "the page waits at dawn, and then the morning plays through to breakfast" {
  set_time_limit(120s)
  tab = open_page()
  tab.set_frame_rate(6)
  wait(2s)
  expect text_of(tab, ".time") == "Dawn"
  tab.click("Let Biscuit out")
  wait(2s)
  expect text_of(tab, ".time") == "Morning"
  tab.click("Hurry")

  // Unhurried, the rest would take over 20 seconds.
  wait(18s)
  expect text_of(tab, ".time") == "Breakfast" and tab.is_disabled("Skip to breakfast")
}

test "a day can be paused, carried on and skipped" {
  tab = open_page()
  tab.click("Skip to breakfast")
  tab.click("Start a new day")
  tab.click("Pause")
  paused_at = text_of(tab, ".time")
  wait(2s)
  expect text_of(tab, ".time") == paused_at
  tab.click("Carry on")
  wait(2s)
  expect text_of(tab, ".time") != paused_at
  tab.click("Skip to dawn")
  wait(1s)
  expect text_of(tab, ".time") == "Morning"
}

test "the rules open and close" {
  tab = open_page()
  tab.click("Rules")
  expect tab.is_visible("How a beagle reads a village") and tab.is_visible("Planning the errands")
  expect tab.is_visible("The trot home")
  expect tab.has_text(
    css(".help"),
    "If a scent lies across every way home, he waits to be fetched.",
  )
  tab.press("escape")
  expect not tab.is_visible("How a beagle reads a village")
}

test "the shortcuts run the day, and the nose's view comes and goes with the beagle" {
  tab = open_page()
  tab.press("p")
  wait(2s)
  expect tab.is_visible("Pause") and tab.attribute(css(".nose"), "aria-pressed") == "true"
  tab.press("s")
  expect text_of(tab, ".time") == "Breakfast"
    and tab.attribute(css(".nose"), "aria-pressed") == "false"
  tab.press("n")
  expect tab.attribute(css(".nose"), "aria-pressed") == "true"
}

test "at breakfast P begins a new day, a second P pauses it, and S skips to a dawn that waits" {
  tab = open_page()
  tab.click("Skip to breakfast")
  for _ in 0..2 { tab.press("p") }
  expect text_of(tab, ".play, .score, .verdict") == "Carry on | Score: 0 | Points so far"
  expect text_of(tab, ".leaf p")
    == "The villagers are on their errands, and Biscuit is asleep. His turn comes at dawn."
  tab.press("s")
  wait(2s)
  expect text_of(tab, ".play, .time") == "Let Biscuit out | Dawn"
}

test "undoing in the middle of a stroke takes back only that stroke" {
  tab = open_page()
  use_tool(tab, "Tree", [(5, 8)])
  press_along(tab, [(6, 8)])
  tab.press("ctrl+z")
  tab.pointer_up()
  expect name_at(tab, 5, 8) == "Under this tree" and name_at(tab, 6, 8) == "On this lawn"
}

test "nothing panics under random use" {
  set_time_limit(120s)
  open_page().run_random_steps(80)
}

test "the page fits a phone and a tablet" {
  tab = open_page()
  tab.resize(each(360, 800, 1080), 800)
  expect not tab.overflows_horizontally(css("html"))
  use_tool(tab, "Stream", [(15, 10)])
  expect name_at(tab, 15, 10) == "In the stream"
}
