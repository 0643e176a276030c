import test_tabs { css }
import ./helpers { open_page, text_of, use_tool }

with test_tabs

test "the first morning in README.md goes as it says" {
  set_time_limit(120s)
  tab = open_page()
  for button in ["Let Biscuit out", "Skip to breakfast"] { tab.click(button) }
  expect text_of(tab, ".scoreboard p")
    == "Score: 201 | A decent walk | 6 of 7 traced · 62 of 120 paces"
  expect tab.is_visible("Lost the herring at the water’s edge.")

  use_tool(tab, "Move", [(14, 8), (9, 9)])
  for button in ["Start a new day", "Skip to dawn", "Skip to breakfast"] { tab.click(button) }
  expect text_of(tab, ".scoreboard p")
    == "Score: 250 | Tail up, nose down | 7 of 7 traced · 50 of 120 paces"
}

test "the rules open and close" {
  tab = open_page()
  tab.click("Rules")
  expect tab.is_visible("How a beagle reads a village") and tab.is_visible("Planning the errands")
  expect tab.is_visible("The trot home")
  expect tab.has_text(
    css(".help"),
    "If a scent lies across every way home, he waits to be fetched.",
  )
  tab.press("escape")
  expect not tab.is_visible("How a beagle reads a village")
}

test "nothing panics under random use" {
  set_time_limit(120s)
  open_page().run_random_steps(80)
}
