import test_tabs { BrowserTab, TestColor }
import ./helpers { color_of, open_page, press_along, text_of, wait_for_paint }

with test_tabs

// Pixels from all over a cell, right up to its edges.
fn pixels_of(tab: BrowserTab, x: Int, y: Int) -> List<TestColor> {
  wait_for_paint()
  offsets = [-0.44, -0.33, -0.22, -0.11, 0.0, 0.11, 0.22, 0.33, 0.44]
  offsets.flat_map(right => offsets.map(down => color_of(tab, F64(x) + right, F64(y) + down)))
}

fn cancel_stroke(tab: BrowserTab) {
  tab.press("escape")
  tab.pointer_up()
}

// No roses lie near this cell, so picking them out shows what it looks like with no ribbon.
test "a stream has no scent while it's still being dragged, and a canceled one takes none away" {
  set_time_limit(120s)
  tab = open_page()
  tab.set_reduced_motion(true)
  tab.click("Stream")
  press_along(tab, [(2, 6)])
  expect text_of(tab, ".whiffs h2, .whiffs p, .whiffs li") == "In the stream | No trails here."
  water = pixels_of(tab, 2, 6)
  cancel_stroke(tab)
  expect text_of(tab, ".whiffs h2, .whiffs p, .whiffs li") == "On this lawn | ✓ woodsmoke 74%"

  tab.click("roses")
  press_along(tab, [(2, 6)])
  expect pixels_of(tab, 2, 6) == water
}
