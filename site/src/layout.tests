// How style.css fits the page to a window, and leaves room to scroll by touch.
import random
import test_tabs { BrowserTab, css, open_blank_tab }
import ./helpers { name_at, open_page, pixel_of, use_tool }

with test_tabs

fn open_by_touch(width: Int, height: Int) -> BrowserTab {
  tab = open_blank_tab()
  tab.add_touch_screen()
  tab.resize(width, height)
  tab.set_frame_rate(2)
  tab.visit("/")
  tab
}

// One finger goes this far down the window, at the inner edge of the strip beside the map.
fn swipe(tab: BrowserTab, height: F64, down: F64) {
  start = height / 2.0 - tab.bounding_box(css("body")).y
  expect tab.bounding_box(css("#map")).x > 44.0
  tab.finger_down(css("body"), 44.0, start)
  tab.finger_move(css("body"), 44.0, start + down)
  tab.finger_up()
}

fn swipe_to(tab: BrowserTab, height: F64, target: Str) {
  var swipes = 0
  loop {
    box = tab.bounding_box(target)
    if 0.0 <= box.y and box.y + box.height <= height { return }
    expect swipes < 20
    swipe(tab, height, if box.y < 0.0 { 150.0 } else { -150.0 })
    swipes += 1
  }
}

test "held sideways, one finger scrolls to the tools and back, and builds nothing" {
  set_time_limit(120s)
  (width, height) = each((844, 390), (667, 375), (1024, 768))
  tab = open_by_touch(width, height)
  expect tab.bounding_box(css("#map")).height <= F64(height)
  for target in ["Undo", "Biscuit’s diary", "Tree"] { swipe_to(tab, F64(height), target) }
  tab.tap("Tree")
  swipe_to(tab, F64(height), "Let Biscuit out")
  expect tab.is_disabled("Undo")

  pixel = pixel_of(tab, 5.0, 9.0)
  tab.finger_down(css("#map"), pixel.0, pixel.1)
  tab.finger_up()
  expect [4, 5, 6].map(x => name_at(tab, x, 9))
    == ["On this lawn", "Under this tree", "On this lawn"]
  tab.tap("Undo")
  expect name_at(tab, 5, 9) == "On this lawn" and tab.is_disabled("Undo")
}

// Room above and below the map is split by scrolling, so it takes twice as much as room beside it.
test "in any window the whole map fits, and leaves a strip to scroll from" {
  set_time_limit(120s)
  var dice = random.new(0)
  tab = open_by_touch(390, 800)
  for _ in 0..80 {
    (width, height) = (360 + dice.below(1100), 260 + dice.below(800))
    tab.resize(width, height)
    map = tab.bounding_box(css("#map"))
    expect map.height <= F64(height) and (map.width / map.height).is_near(17.0 / 12.1, 0.01)
    expect map.x >= 44.0 or F64(height) - map.height >= 88.0
    expect not tab.overflows_horizontally(css("html"))
  }
}

test "on an upright phone and in a wide window, the map takes all the width that it can" {
  (width, height, place) = each((390, 800, (8.0, 374.0)), (1360, 860, (168.0, 840.0)))
  map = open_by_touch(width, height).bounding_box(css("#map"))
  expect (map.x, map.width) == place
}

test "the page fits a phone and a tablet" {
  tab = open_page()
  tab.resize(each(360, 800, 1080), 800)
  expect not tab.overflows_horizontally(css("html"))
  use_tool(tab, "Stream", [(15, 10)])
  expect name_at(tab, 15, 10) == "In the stream"
}
