import test_tabs { css }
import ./helpers { choose_village, open_page, outcome, play_a_day, text_of, use_tool }

with test_tabs

test "he sets off after a scent at the door beside his kennel" {
  set_time_limit(120s)
  tab = open_page()
  choose_village(tab, "Start from an empty field")
  use_tool(tab, "Home", [(4, 8)])
  use_tool(tab, "Bakery", [(5, 8)])
  play_a_day(tab)
  expect text_of(tab, ".chapters :is(p, b)")
    == "Traced the warm bread to the bakery. | +12 | Traced the lavender to Ada’s door. | +11"
  expect outcome(tab)
    == "Breakfast | Score: 23 | 2 of 2 traced · 4 of 120 paces | Trotted home in 1 pace."
}

test "he sets off after a scent at a door three paces away" {
  set_time_limit(120s)
  tab = open_page()
  use_tool(tab, "Kennel", [(10, 0)])
  play_a_day(tab)
  expect text_of(tab, ".chapters li:first-child :is(p, b)")
    == "Traced the warm bread to the bakery. | +14"
  expect outcome(tab)
    == "Breakfast | Score: 231 | 6 of 7 traced · 80 of 120 paces | Trotted home in 15 paces."
}

test "a door that he casts up to scores nothing, and he may follow its own scent out and miss it" {
  set_time_limit(120s)
  tab = open_page()
  choose_village(tab, "Start from an empty field")
  for (tool, x) in [("Home", 4), ("Bakery", 2), ("Cobbles", 3)] { use_tool(tab, tool, [(x, 7)]) }
  play_a_day(tab)
  expect text_of(tab, ".scoreboard p")
    == "Score: 11 | Worth a sniff | 1 of 2 traced · 6 of 120 paces"
  expect tab.texts(css(".leaf :is(p, .chapters b, .lost small, .missed li)")) == [
    "Traced the warm bread to the bakery.",
    "+11",
    "Lost the lavender where the trail had faded.",
    "2 times, 2 paces in all.",
    "Trotted home in 1 pace.",
    "Missed Ada’s door: he lost its trail.",
  ]
}
