// Building with the pointer and the keys, and what it does to the morning and its trails.
import test_tabs { BrowserTab, TestColor, css, wait }
import ./helpers {
  color_of, name_at, open_clearing, open_page, pixel_of, play_a_day, point, press_along, shown_in,
  text_of, use_tool, wait_for_paint,
}
import ./rules/first_village { first_village }
import ./rules/helpers as villages

with test_tabs

test "a bridge lets him find the fish stall the next morning" {
  tab = open_page()
  use_tool(tab, "Cobbles", [(14, 6)])
  expect name_at(tab, 14, 6) == "On this bridge"
  play_a_day(tab)
  expect tab.is_visible("Traced the herring to the fish stall.")
}

test "a stroke is drawn without gaps, and is undone and redone as one" {
  tab = open_page()
  use_tool(tab, "Stream", [(2, 9), (7, 9)])
  point(tab, 0, 0)
  wait_for_paint()
  expect color_of(tab, 6.0, 9.0).b > 190
  tab.click("Undo")
  wait_for_paint()
  expect color_of(tab, 6.0, 9.0).b < 130 and tab.is_disabled("Undo")
  tab.click("Redo")
  expect name_at(tab, 4, 9) == "In the stream"
}

test "a stroke that leaves the map doesn't paint a line to where it comes back" {
  tab = open_page()
  use_tool(tab, "Stream", [(0, 3), (-1, 3), (-1, 7), (0, 7)])
  expect [3, 5, 7].map(y => name_at(tab, 0, y))
    == ["In the stream", "On this lawn", "In the stream"]
}

test "a building moves by a drag, or by two clicks" {
  tab = open_page()
  use_tool(tab, "Move", [(8, 1), (8, 4), (8, 6)])
  expect [1, 4, 6].map(y => name_at(tab, 8, y))
    == ["On this lawn", "On these cobbles", "At the bakery"]
  use_tool(tab, "Move", [(8, 6)])
  expect tab.is_visible("Now pick its new spot.")
  press_along(tab, [(5, 8)])
  tab.pointer_up()
  expect name_at(tab, 8, 6) == "On this lawn" and name_at(tab, 5, 8) == "At the bakery"
}

test "Escape takes back a stroke that isn't finished" {
  tab = open_page()
  tab.click("Tree")
  press_along(tab, [(5, 8), (6, 8)])
  tab.press("escape")
  point(tab, 7, 8)
  tab.pointer_up()
  expect name_at(tab, 5, 8) == "On this lawn" and tab.is_disabled("Undo")
}

test "undoing in the middle of a stroke takes back only that stroke" {
  tab = open_page()
  use_tool(tab, "Tree", [(5, 8)])
  press_along(tab, [(6, 8)])
  tab.press("ctrl+z")
  tab.pointer_up()
  expect name_at(tab, 5, 8) == "Under this tree" and name_at(tab, 6, 8) == "On this lawn"
}

test "a second finger is ignored, and a canceled touch builds nothing" {
  tab = open_page()
  tab.click("Tree")
  (first, second) = (pixel_of(tab, 5.0, 8.0), pixel_of(tab, 5.0, 2.0))
  tab.finger_down(css("#map"), first.0, first.1)
  tab.cancel_touch()
  expect tab.is_disabled("Undo") and text_of(tab, ".time") == "Breakfast"
  tab.finger_down(css("#map"), first.0, first.1)
  tab.finger_down(css("#map"), second.0, second.1, finger: 2)
  tab.finger_move(css("#map"), second.0 + 5.0, second.1, finger: 2)
  tab.finger_up(finger: 2)
  tab.finger_up()
  expect name_at(tab, 5, 8) == "Under this tree" and name_at(tab, 5, 2) == "On this lawn"
}

test "the keys can build too, starting from the kennel" {
  tab = open_page()
  tab.click("Dairy")
  for key in ["right", "right", "up", "enter"] { tab.press_in(css("#map"), key) }
  expect name_at(tab, 5, 7) == "At the dairy"
}

test "the keys' cursor stops at the edge, and the space bar builds there" {
  tab = open_page()
  tab.click("Tree")
  for _ in 0..5 { tab.press_in(css("#map"), "left") }
  tab.press_in(css("#map"), "space")
  expect text_of(tab, ".time, .score") == "Breakfast | Score: 201"
  expect shown_in(tab) == villages.first_village_with([(villages.at(0, 8), :tree)])
}

fn expect_nothing_built(tab: BrowserTab) {
  expect text_of(tab, ".time") == "Dawn" and tab.is_disabled("Undo")
  expect shown_in(tab) == first_village
}

test "clearing the kennel does nothing, and nor does the right button" {
  tab = open_page()
  use_tool(tab, "Clear", [(3, 8)])
  expect_nothing_built(tab)
  tab.click("Tree")
  tab.right_click(css("#map"))
  expect_nothing_built(tab)
}

test "there are six neighbors, and no more" {
  tab = open_page()
  for x in 4..=6 { use_tool(tab, "Home", [(x, 7)]) }
  expect [4, 5, 6].map(x => name_at(tab, x, 7))
    == ["At Elsie’s door", "At Finn’s door", "On this lawn"]
  expect tab.is_visible("All six neighbors have moved in.")
}

test "building in the middle of a morning plays the rest of it out first" {
  tab = open_page()
  tab.click("Let Biscuit out")
  wait(2s)
  use_tool(tab, "Clear", [(8, 1)])
  expect text_of(tab, ".time") == "Breakfast" and text_of(tab, ".score") == "Score: 201"
}

test "undoing a change doesn't bring back the trail that it dug up" {
  tab = open_page()
  use_tool(tab, "Stream", [(3, 6)])
  tab.click("Undo")
  point(tab, 3, 6)
  expect tab.is_visible("No trails here.")
  point(tab, 4, 6)
  expect text_of(tab, ".whiffs li") == "✓ woodsmoke 68%"
}

// Pixels from all over a cell, right up to its edges.
fn pixels_of(tab: BrowserTab, x: Int, y: Int) -> List<TestColor> {
  wait_for_paint()
  offsets = [-0.44, -0.33, -0.22, -0.11, 0.0, 0.11, 0.22, 0.33, 0.44]
  offsets.flat_map(right => offsets.map(down => color_of(tab, F64(x) + right, F64(y) + down)))
}

fn escape_from_stroke(tab: BrowserTab) {
  tab.press("escape")
  tab.pointer_up()
}

// No roses lie near this cell, so picking them out shows what it looks like with no ribbon.
test "a stream has no scent while it's still being dragged, and a canceled one takes none away" {
  set_time_limit(120s)
  tab = open_page()
  tab.set_reduced_motion(true)
  tab.click("Stream")
  press_along(tab, [(2, 6)])
  expect text_of(tab, ".whiffs h2, .whiffs p, .whiffs li") == "In the stream | No trails here."
  water = pixels_of(tab, 2, 6)
  escape_from_stroke(tab)
  expect text_of(tab, ".whiffs h2, .whiffs p, .whiffs li") == "On this lawn | ✓ woodsmoke 74%"

  tab.click("roses")
  press_along(tab, [(2, 6)])
  expect pixels_of(tab, 2, 6) == water
}

// Each stroke changes (3, 0), which Ada's trails cross in lanes that are well off its middle.
const strokes: List<(Text, List<(Int, Int)>)> = [
  ("Stream", [(3, 0), (3, 1)]),
  ("Cobbles", [(3, 1), (3, 0)]),
  ("Tree", [(3, 0)]),
  ("Move", [(6, 0), (2, 0), (3, 0)]),
]

// Nobody can reach the dairy, so picking out its scent hides every ribbon.
test "whatever the stroke, the cells that it has changed show no scent, and the others keep theirs" {
  set_time_limit(120s)
  (tool_title, way) = each(strokes)
  tab = open_clearing(["A.....KtStUtY", "k......"])
  tab.set_reduced_motion(true)
  tab.click("Skip to breakfast")
  point(tab, 3, 0)
  scents = text_of(tab, ".whiffs li")
  expect scents.contains("warm bread") and scents.contains("lavender")

  tab.click(tool_title)
  press_along(tab, way)
  (changed, beside) = (pixels_of(tab, 3, 0), pixels_of(tab, 2, 0))
  point(tab, 3, 0)
  expect text_of(tab, ".whiffs p, .whiffs li") == "No trails here."
  escape_from_stroke(tab)
  expect text_of(tab, ".whiffs li") == scents

  tab.click("ripe cheese")
  press_along(tab, way)
  expect pixels_of(tab, 3, 0) == changed
  expect pixels_of(tab, 2, 0) != beside
}
