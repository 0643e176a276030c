import test_tabs { css }
import ./helpers { open_page }

with test_tabs

test "the rules open and close" {
  tab = open_page()
  tab.click("Rules")
  expect tab.is_visible("How a beagle reads a village") and tab.is_visible("Planning the errands")
  expect tab.is_visible("The trot home")
  expect tab.has_text(
    css(".help"),
    "If a scent lies across every way home, he waits to be fetched.",
  )
  tab.press("escape")
  expect not tab.is_visible("How a beagle reads a village")
}

test "nothing panics under random use" {
  set_time_limit(120s)
  open_page().run_random_steps(80)
}
