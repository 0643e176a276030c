import test_tabs { BrowserTab, css, open_blank_tab }
import ./helpers { name_at, pixel_of }

with test_tabs

fn open_by_touch(width: Int, height: Int) -> BrowserTab {
  tab = open_blank_tab()
  tab.add_touch_screen()
  tab.resize(width, height)
  tab.set_frame_rate(2)
  tab.visit("/")
  tab
}

// The middle of a strip of the window that's off the map, and at least 44 pixels across.
fn spot_off_map(tab: BrowserTab, width: F64, height: F64) -> (F64, F64)? {
  map = tab.bounding_box(css("#map"))
  if map.x >= 44.0 { return (22.0, height / 2.0) }
  if map.y >= 44.0 { return (width / 2.0, 22.0) }
  if map.y + map.height <= height - 44.0 { return (width / 2.0, height - 22.0) }
  none
}

// One finger goes this far down the window, from a spot off the map.
fn swipe(tab: BrowserTab, width: Int, height: Int, down: F64) {
  spot = spot_off_map(tab, F64(width), F64(height))
  expect spot is not none
  (x, y) = spot else return
  top = tab.bounding_box(css("body")).y
  tab.finger_down(css("body"), x, y - top)
  tab.finger_move(css("body"), x, y - top + down)
  tab.finger_up()
}

fn swipe_to(tab: BrowserTab, width: Int, height: Int, target: Str) {
  for _ in 0..30 {
    box = tab.bounding_box(target)
    if 0.0 <= box.y and box.y + box.height <= F64(height) { return }
    swipe(tab, width, height, if box.y < 0.0 { 80.0 } else { -80.0 })
  }

  expect "{target} is out of reach" == ""
}

test "held sideways, one finger scrolls to the tools and back, and builds nothing" {
  set_time_limit(120s)
  (width, height) = each((844, 390), (667, 375), (1024, 768))
  tab = open_by_touch(width, height)
  expect tab.bounding_box(css("#map")).height <= F64(height)
  for target in ["Undo", "Biscuit’s diary", "Tree"] { swipe_to(tab, width, height, target) }
  tab.tap("Tree")
  swipe_to(tab, width, height, "Let Biscuit out")
  expect tab.is_disabled("Undo")

  pixel = pixel_of(tab, 5.0, 9.0)
  tab.finger_down(css("#map"), pixel.0, pixel.1)
  tab.finger_up()
  expect [4, 5, 6].map(x => name_at(tab, x, 9))
    == ["On this lawn", "Under this tree", "On this lawn"]
  tab.tap("Undo")
  expect name_at(tab, 5, 9) == "On this lawn" and tab.is_disabled("Undo")
}
