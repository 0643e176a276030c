// Playing, pausing, hurrying and skipping, by the buttons and by the keys.
import test_tabs { css, wait }
import ./helpers { open_page, text_of }

with test_tabs

test "the page waits at dawn, and then the morning plays through to breakfast" {
  set_time_limit(120s)
  tab = open_page()
  tab.set_frame_rate(6)
  wait(2s)
  expect text_of(tab, ".time") == "Dawn"
  tab.click("Let Biscuit out")
  wait(2s)
  expect text_of(tab, ".time") == "Morning"
  tab.click("Hurry")

  // Unhurried, the rest would take over 20 seconds.
  wait(18s)
  expect text_of(tab, ".time") == "Breakfast" and tab.is_disabled("Skip to breakfast")
}

test "a day can be paused, carried on and skipped" {
  tab = open_page()
  tab.click("Skip to breakfast")
  tab.click("Start a new day")
  tab.click("Pause")
  paused_at = text_of(tab, ".time")
  wait(2s)
  expect text_of(tab, ".time") == paused_at
  tab.click("Carry on")
  wait(2s)
  expect text_of(tab, ".time") != paused_at
  tab.click("Skip to dawn")
  wait(1s)
  expect text_of(tab, ".time") == "Morning"
}

test "the shortcuts run the day, and the nose's view comes and goes with the beagle" {
  tab = open_page()
  tab.press("p")
  wait(2s)
  expect tab.is_visible("Pause") and tab.attribute(css(".nose"), "aria-pressed") == "true"
  tab.press("s")
  expect text_of(tab, ".time") == "Breakfast"
    and tab.attribute(css(".nose"), "aria-pressed") == "false"
  tab.press("n")
  expect tab.attribute(css(".nose"), "aria-pressed") == "true"
}

test "at breakfast P begins a new day, a second P pauses it, and S skips to a dawn that waits" {
  tab = open_page()
  tab.click("Skip to breakfast")
  for _ in 0..2 { tab.press("p") }
  expect text_of(tab, ".play, .score, .verdict") == "Carry on | Score: 0 | Points so far"
  expect text_of(tab, ".leaf p")
    == "The villagers are on their errands, and Biscuit is asleep. His turn comes at dawn."
  tab.press("s")
  wait(2s)
  expect text_of(tab, ".play, .time") == "Let Biscuit out | Dawn"
}
