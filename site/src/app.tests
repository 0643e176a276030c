import test_tabs { wait }
import ./helpers { color_of, open_page, text_of, wait_for_paint }

with test_tabs

test "the stream is blue and the lawn is green" {
  tab = open_page()
  wait_for_paint()
  (stream, lawn) = (color_of(tab, 11.0, 1.0), color_of(tab, 13.0, 0.0))
  expect stream.b > stream.g and lawn.g > lawn.b
}

test "the page waits at dawn, and then the morning plays through to breakfast" {
  tab = open_page()
  wait(2s)
  expect text_of(tab, ".time") == "Dawn"
  tab.click("Let Biscuit out")
  wait(2s)
  expect text_of(tab, ".time") == "Morning"
  tab.click("Hurry")
  wait(40s)
  expect text_of(tab, ".time") == "Breakfast" and tab.is_disabled("Skip to breakfast")
}

test "a day can be paused, carried on and skipped" {
  tab = open_page()
  tab.click("Skip to breakfast")
  tab.click("Start a new day")
  tab.click("Pause")
  paused_at = text_of(tab, ".time")
  wait(2s)
  expect text_of(tab, ".time") == paused_at
  tab.click("Carry on")
  wait(2s)
  expect text_of(tab, ".time") != paused_at
  tab.click("Skip to dawn")
  wait(1s)
  expect text_of(tab, ".time") == "Morning"
}
