// Whole mornings as the page shows them: how he casts about, and how he goes home.
import test_tabs { BrowserTab, css, wait }
import ./helpers {
  choose_village, color_of, has_color, open_clearing, open_page, open_puzzle, outcome, pause_after,
  plan_for, play_a_day, saddle, set_hour, shows_color, text_of, use_tool, wait_for_paint,
}

with test_tabs

test "he sets off after a scent at the door beside his kennel" {
  set_time_limit(120s)
  tab = open_page()
  choose_village(tab, "Start from an empty field")
  use_tool(tab, "Home", [(4, 8)])
  use_tool(tab, "Bakery", [(5, 8)])
  play_a_day(tab)
  expect text_of(tab, ".chapters :is(p, b)")
    == "Traced the warm bread to the bakery. | +12 | Traced the lavender to Ada’s door. | +11"
  expect outcome(tab)
    == "Breakfast | Score: 23 | 2 of 2 traced · 4 of 120 paces | Trotted home in 1 pace."
}

test "he sets off after a scent at a door three paces away" {
  set_time_limit(120s)
  tab = open_page()
  use_tool(tab, "Kennel", [(10, 0)])
  play_a_day(tab)
  expect text_of(tab, ".chapters li:first-child :is(p, b)")
    == "Traced the warm bread to the bakery. | +14"
  expect outcome(tab)
    == "Breakfast | Score: 231 | 6 of 7 traced · 80 of 120 paces | Trotted home in 15 paces."
}

test "a door that he casts up to scores nothing, and he may follow its own scent out and miss it" {
  set_time_limit(120s)
  tab = open_page()
  choose_village(tab, "Start from an empty field")
  for (tool, x) in [("Home", 4), ("Bakery", 2), ("Cobbles", 3)] { use_tool(tab, tool, [(x, 7)]) }
  play_a_day(tab)
  expect text_of(tab, ".scoreboard p")
    == "Score: 11 | Worth a sniff | 1 of 2 traced · 6 of 120 paces"
  expect tab.texts(css(".leaf :is(p, .chapters b, .lost small, .missed li)")) == [
    "Traced the warm bread to the bakery.",
    "+11",
    "Lost the lavender where the trail had faded.",
    "2 times, 2 paces in all.",
    "Trotted home in 1 pace.",
    "Missed Ada’s door: he lost its trail.",
  ]
}

const amber = "#ffd27a"

// The cells that have a "?", which is found by the amber to the left of its stroke.
fn marked_cells(tab: BrowserTab) -> List<(Int, Int)> {
  wait_for_paint()
  List
    .filled_by(16 * 11, cell => (cell % 16, cell / 16))
    .filter(((x, y)) => has_color(tab, F64(x) - 0.13, F64(y) - 0.25, amber))
}

// Whether he's drawn just where he waits at dawn in the first village, facing the same way.
fn is_by_kennel(tab: BrowserTab) -> Bool { has_color(tab, 3.2, 8.25, saddle) }

// The first village, where he turns at the butcher's after 24 paces.
fn open_without_devs_calls() -> BrowserTab {
  tab = open_page()
  plan_for(tab, :dev)
  for place in ["Butcher", "Cora", "Fish stall"] { tab.click("Remove {place}") }
  tab.click("Biscuit’s diary")
  tab
}

const home_from_the_butchers =
  "Breakfast | Score: 105 | 4 of 7 traced · 28 of 120 paces | Trotted home in 4 paces."

test "he trots home, and the diary says so between its entries and the misses" {
  set_time_limit(120s)
  tab = open_without_devs_calls()
  play_a_day(tab)
  expect outcome(tab) == home_from_the_butchers
  expect tab.count(css(".chapters + .trot + .missed")) == 1
  expect marked_cells(tab) == [(7, 8)] and is_by_kennel(tab)
}

// A paw print is much paler than the lawn. Each pace leaves its first one a quarter of the way
// along.
fn has_paw_print(tab: BrowserTab, x: F64, row: Int) -> Bool {
  color_of(tab, x + 0.07, F64(row) + 0.45).b > 150
}

test "the mark comes once he has left that cell, and comes and goes with his paw prints" {
  set_time_limit(120s)
  tab = open_without_devs_calls()
  tab.click("Start a new day")
  tab.click("Skip to dawn")
  pause_after(tab, 24)
  expect marked_cells(tab).is_empty()
  tab.click("Carry on")
  pause_after(tab, 25)
  expect marked_cells(tab) == [(7, 8)]

  use_tool(tab, "Tree", [(5, 0)])
  expect marked_cells(tab).is_empty() and not has_paw_print(tab, 5.75, 8)
  tab.click("Undo")
  expect marked_cells(tab) == [(7, 8)]
    and has_paw_print(tab, 5.75, 8)
    and has_paw_print(tab, 4.75, 8)
  tab.click("Start a new day")
  expect marked_cells(tab).is_empty()
}

// He leaves by Ada's, and only the way home from the bakery is along the bottom row.
test "the last pace home leaves paw prints too" {
  set_time_limit(120s)
  tab = open_clearing(["....A", ".tt.", "K..k"])
  tab.click("Skip to breakfast")
  wait_for_paint()
  expect text_of(tab, ".trot") == "Trotted home in 3 paces."
  expect has_paw_print(tab, 2.25, 2) and not has_paw_print(tab, 2.0, 2)
}

type Sequel = building | skipping | carrying_on

test "he can be paused on the way home, and the morning ends the same however it goes on" {
  set_time_limit(120s)
  tab = open_without_devs_calls()
  tab.click("Start a new day")
  tab.click("Skip to dawn")
  pause_after(tab, 25)
  wait(2s)
  expect outcome(tab) == "Morning | Score: 105 | 4 of 7 traced · 25 of 120 paces"

  match each(Sequel.all) {
    :building => use_tool(tab, "Tree", [(5, 0)])
    :skipping => tab.click("Skip to breakfast")
    :carrying_on => {
      tab.click("Carry on")
      wait(3s)
    }
  }

  expect outcome(tab) == home_from_the_butchers
}

test "he comes home from the water's edge, and then over the bridge that solves the puzzle" {
  set_time_limit(120s)
  tab = open_puzzle("1. Wet paws")
  tab.click("Let Biscuit out")
  tab.click("Skip to breakfast")
  expect outcome(tab)
    == "Breakfast | Score: 28 | 2 of 3 traced · 22 of 120 paces | Trotted home in 9 paces."
  expect marked_cells(tab) == [(8, 3)]
  use_tool(tab, "Cobbles", [(9, 5)])
  play_a_day(tab)
  expect outcome(tab)
    == "Breakfast | Score: 77 | 3 of 3 traced · 32 of 120 paces | Trotted home in 12 paces."
  expect text_of(tab, ".brief b") == "Solved. Good dog!" and marked_cells(tab).is_empty()
}

test "he comes home along the lane, round the trees" {
  set_time_limit(120s)
  tab = open_puzzle("2. Cold stone")
  for cell in [(6, 5), (9, 5)] { use_tool(tab, "Lawn", [cell]) }
  play_a_day(tab)
  expect outcome(tab)
    == "Breakfast | Score: 32 | 2 of 2 traced · 46 of 120 paces | Trotted home in 22 paces."
  expect text_of(tab, ".brief b") == "Solved. Good dog!"
}

test "he takes a longer way home, to keep off a scent that he hasn't traced" {
  set_time_limit(120s)
  tab = open_puzzle("5. Bath day")
  use_tool(tab, "Stream", [(9, 8)])
  play_a_day(tab)
  expect outcome(tab)
    == "Breakfast | Score: 122 | 4 of 6 traced · 40 of 120 paces | Trotted home in 16 paces."
  expect text_of(tab, ".brief b") == "Solved. Good dog!" and marked_cells(tab) == [(11, 8)]
}

const waited = "He waited to be fetched, with a scent across every way home."

test "with herring on the only bridge, he waits where he turned, and nothing marks the cell" {
  set_time_limit(120s)
  tab = open_page()
  set_hour(tab, :ada, 16)
  tab.click("Biscuit’s diary")
  play_a_day(tab)
  expect outcome(tab) == "Breakfast | Score: 217 | 6 of 7 traced · 46 of 120 paces | {waited}"
  wait(2s)
  expect marked_cells(tab).is_empty() and shows_color(tab, 14, 5, saddle)
}

test "he may wait to be fetched at a door" {
  set_time_limit(120s)
  tab = open_puzzle("6. The scenic route")
  tab.click("Let Biscuit out")
  tab.click("Skip to breakfast")
  expect outcome(tab) == "Breakfast | Score: 436 | 9 of 10 traced · 62 of 120 paces | {waited}"
  wait(2s)
  expect marked_cells(tab).is_empty() and shows_color(tab, 13, 9, saddle)
}

test "if he never leaves the kennel, the diary says nothing of going home" {
  set_time_limit(120s)
  tab = open_puzzle("3. Just out of reach")
  tab.click("Let Biscuit out")
  wait(2s)
  expect outcome(tab) == "Breakfast | Score: 0 | 0 of 2 traced · 0 of 120 paces"
  expect tab.texts(css(".leaf :is(p, li)")) == [
    "He found nothing to follow. He needs a trail within three paces of his kennel.",
    "Missed the bakery: he never got on to its trail.",
    "Missed Ada’s door: he never got on to its trail.",
  ]
  expect marked_cells(tab).is_empty()
}

test "with no way home he stays where he is, and from next door it's one pace" {
  set_time_limit(120s)
  tab = open_page()
  choose_village(tab, "Start from an empty field")
  use_tool(tab, "Home", [(4, 9)])
  use_tool(tab, "Bakery", [(1, 10)])
  use_tool(tab, "Fish stall", [(0, 10)])
  use_tool(tab, "Tree", [(0, 9)])
  play_a_day(tab)
  expect outcome(tab)
    == "Breakfast | Score: 48 | 3 of 3 traced · 7 of 120 paces | He couldn’t find a way home."
  use_tool(tab, "Move", [(4, 9), (3, 7)])
  play_a_day(tab)
  expect outcome(tab)
    == "Breakfast | Score: 56 | 3 of 3 traced · 12 of 120 paces | Trotted home in 1 pace."
}

test "if his paces run out on the way home, it's breakfast where he stands" {
  set_time_limit(120s)
  tab = open_page()
  use_tool(tab, "Home", [(12, 3)])
  use_tool(tab, "Dairy", [(4, 5)])
  play_a_day(tab)
  expect outcome(tab)
    == "Breakfast | Score: 334 | 8 of 9 traced · 120 of 120 paces | "
      + "Breakfast was called on the way home."
  expect text_of(tab, ".missed li") == "Missed the fish stall: he lost its trail."
  expect marked_cells(tab) == [(1, 6)]
}

test "he has trotted home if he reaches the kennel with his last pace" {
  set_time_limit(120s)
  tab = open_page()
  use_tool(tab, "Cobbles", [(14, 6)])
  for cell in [(2, 9), (12, 0)] { use_tool(tab, "Home", [cell]) }
  play_a_day(tab)
  expect outcome(tab)
    == "Breakfast | Score: 486 | 9 of 9 traced · 120 of 120 paces | Trotted home in 19 paces."
}

test "if he uses all his paces without turning, the diary says nothing of going home" {
  set_time_limit(120s)
  tab = open_page()
  use_tool(tab, "Home", [(14, 7)])
  play_a_day(tab)
  expect outcome(tab) == "Breakfast | Score: 227 | 6 of 8 traced · 120 of 120 paces"
  expect marked_cells(tab).is_empty() and shows_color(tab, 3, 4, saddle)
}
