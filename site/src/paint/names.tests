import random
import test_tabs { BrowserTab, css, wait }
import ../helpers { hex_of, open_clearing, wait_for_paint }

type Span = Int where 1 <= it <= grid.columns

// The buildings crowd into a block of any shape, anywhere. A tag is up to 7.5 times as wide as its
// type is high.
test "on a phone, every tag is inside the map and clear of the others" (seed: u32, columns: Span) {
  var dice = random.new(seed)
  size = readable_size(374.0)
  rows = Source.all.size.ceil_div(columns)
  (left, top) = (dice.below(grid.columns - columns + 1), dice.below(grid.rows - rows + 1))
  var sources: List<Source> = Source.all
  dice.shuffle(edit sources)

  var placed: List<Frame> = [clock_frame(size)]
  for i, source in sources {
    cell = grid.cell_at(left + i % columns, top + i / columns) else panic("off the map")
    (width, height) = (size * (2.5 + dice.float() * 5.0), tag_height(size))
    frame =
      Frame { middle: over_roof(cell, source), width, height }.moved_inside().moved_clear_of(placed)
    (x, y) = (frame.middle.x, frame.middle.y)
    expect width / 2.0 < x < space.width - width / 2.0
    expect height / 2.0 < y < space.height - height / 2.0
    for other in placed {
      expect (x - other.middle.x).abs() * 2.0 >= width + other.width
        or (y - other.middle.y).abs() * 2.0 >= height + other.height
    }

    placed.push(frame)
  }
}

fn is_tag_at(tab: BrowserTab, x: F64, y: F64) -> Bool {
  hex_of(tab.color_at(css("#map"), x, y)) == "#fffaf0"
}

// The size in pixels of the type on the one tag that's above this column, in the top three rows. A
// tag is 1.45 times as high as its type.
fn type_size(tab: BrowserTab, column: Int) -> F64 {
  wait_for_paint()
  cell_width = tab.bounding_box(css("#map")).width / space.width
  hits = List
    .filled_by(150, step => F64(step) / 50.0 * cell_width)
    .filter(y => is_tag_at(tab, F64(column + 1) * cell_width, y))
  (hits[hits.size - 1] - hits[0] + cell_width / 50.0) / 1.45
}

test "a tag's type is at least 9 pixels on a phone, and 0.21 of a cell in a wide window"
    with test_tabs {
  set_time_limit(120s)
  tab = open_clearing(["k.......", "........", "......A."])
  tab.resize(390, 800)
  expect 9.0 <= type_size(tab, 6) < 10.0
  tab.resize(1360, each(600, 860))
  cell_width = tab.bounding_box(css("#map")).width / space.width
  expect (type_size(tab, 6) / cell_width).is_near(0.21, 0.02)
}

test "a tag's type is at least 9 pixels where the window's height shrinks the map" with test_tabs {
  set_time_limit(120s)
  tab = open_clearing(["k.......", "........", "......A."])
  for (width, height) in [(844, 390), (667, 375), (1024, 768), (1200, 400)] {
    tab.resize(width, height)
    expect type_size(tab, 6) >= 9.0
  }
}

test "on a phone, the tags in the top corners keep off the map's edges and the time of day"
    with test_tabs {
  set_time_limit(120s)
  tab = open_clearing(["S..............U", "..k"])
  tab.resize(390, 800)
  tab.click("Skip to breakfast")
  wait(2s)
  expect type_size(tab, 0) >= 9.0 and type_size(tab, 15) >= 9.0

  (map, time) = (tab.bounding_box(css("#map")), tab.bounding_box(css(".time")))
  for step in 0..20 {
    y = F64(step) * 2.0
    expect not is_tag_at(tab, 1.0, y) and not is_tag_at(tab, map.width - 1.0, y)
    expect y > time.y + time.height - map.y or not is_tag_at(tab, time.x - map.x, y)
  }
}

test "on a phone, the tags of two neighboring shops lie one above the other" with test_tabs {
  tab = open_clearing(["k.......", "........", "......SU"])
  tab.resize(390, 800)
  expect type_size(tab, 7) >= 2.0 * 9.0
}
