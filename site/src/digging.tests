import test_tabs { BrowserTab, TestColor }
import ./helpers { color_of, open_clearing, open_page, point, press_along, text_of, wait_for_paint }

with test_tabs

// Pixels from all over a cell, right up to its edges.
fn pixels_of(tab: BrowserTab, x: Int, y: Int) -> List<TestColor> {
  wait_for_paint()
  offsets = [-0.44, -0.33, -0.22, -0.11, 0.0, 0.11, 0.22, 0.33, 0.44]
  offsets.flat_map(right => offsets.map(down => color_of(tab, F64(x) + right, F64(y) + down)))
}

fn cancel_stroke(tab: BrowserTab) {
  tab.press("escape")
  tab.pointer_up()
}

// No roses lie near this cell, so picking them out shows what it looks like with no ribbon.
test "a stream has no scent while it's still being dragged, and a canceled one takes none away" {
  set_time_limit(120s)
  tab = open_page()
  tab.set_reduced_motion(true)
  tab.click("Stream")
  press_along(tab, [(2, 6)])
  expect text_of(tab, ".whiffs h2, .whiffs p, .whiffs li") == "In the stream | No trails here."
  water = pixels_of(tab, 2, 6)
  cancel_stroke(tab)
  expect text_of(tab, ".whiffs h2, .whiffs p, .whiffs li") == "On this lawn | ✓ woodsmoke 74%"

  tab.click("roses")
  press_along(tab, [(2, 6)])
  expect pixels_of(tab, 2, 6) == water
}

// Each stroke changes (3, 0), which Ada's trails cross in lanes that are well off its middle.
const strokes: List<(Text, List<(Int, Int)>)> = [
  ("Stream", [(3, 0), (3, 1)]),
  ("Cobbles", [(3, 1), (3, 0)]),
  ("Tree", [(3, 0)]),
  ("Move", [(6, 0), (2, 0), (3, 0)]),
]

// Nobody can reach the dairy, so picking out its scent hides every ribbon.
test "whatever the stroke, the cells that it has changed show no scent, and the others keep theirs" {
  set_time_limit(120s)
  (tool, way) = each(strokes)
  tab = open_clearing(["A.....KtStUtY", "k......"])
  tab.set_reduced_motion(true)
  tab.click("Skip to breakfast")
  point(tab, 3, 0)
  scents = text_of(tab, ".whiffs li")
  expect scents.contains("warm bread") and scents.contains("lavender")

  tab.click(tool)
  press_along(tab, way)
  (changed, beside) = (pixels_of(tab, 3, 0), pixels_of(tab, 2, 0))
  point(tab, 3, 0)
  expect text_of(tab, ".whiffs p, .whiffs li") == "No trails here."
  cancel_stroke(tab)
  expect text_of(tab, ".whiffs li") == scents

  tab.click("ripe cheese")
  press_along(tab, way)
  expect pixels_of(tab, 3, 0) == changed
  expect pixels_of(tab, 2, 0) != beside
}
