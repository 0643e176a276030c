import test_tabs { BrowserTab, TestColor, becomes_true, css, open_blank_tab, wait }
import ./rules/first_village { first_village }
import ./rules/helpers { at, clearing, first_village_with }
import ./rules/sketch
import ./rules/source { Source }
import ./rules/village { Village }

pub fn open_page(address: Str = "/", browser: Str = "tab") -> BrowserTab {
  tab = open_blank_tab(browser: browser)
  tab.resize(1360, 860)
  tab.set_frame_rate(2)
  tab.visit(address)
  tab
}

pub fn link_to(village: Village) -> Text { "/?village={sketch.write_for_link(village)}" }

// Opens a link to a village that has these rows in its top left corner.
pub fn open_clearing(rows: [Str]) -> BrowserTab { open_page(address: link_to(clearing(rows))) }

pub fn choose_puzzle(tab: BrowserTab, title: Str) {
  tab.click(css("#puzzles"))
  tab.click(title)
}

pub fn open_puzzle(title: Str) -> BrowserTab {
  tab = open_page()
  choose_puzzle(tab, title)
  tab
}

// The pixel at the center of a cell, or between cells if the numbers aren't whole.
pub fn pixel_of(tab: BrowserTab, x: F64, y: F64) -> (F64, F64) {
  cell_width = tab.bounding_box(css("#map")).width / 17.0
  ((x + 1.0) * cell_width, (y + 1.25) * cell_width)
}

pub fn color_of(tab: BrowserTab, x: F64, y: F64) -> TestColor {
  pixel = pixel_of(tab, x, y)
  tab.color_at(css("#map"), pixel.0, pixel.1)
}

pub fn hex_of(color: TestColor) -> Text { "#{color.r.hex(2)}{color.g.hex(2)}{color.b.hex(2)}" }

pub fn has_color(tab: BrowserTab, x: F64, y: F64, color: Str) -> Bool {
  hex_of(color_of(tab, x, y)) == color
}

// The black of the beagle's back, which tells where he's drawn.
pub const saddle = "#37302f"

pub fn wait_for_paint() { wait(1100ms) }

pub fn text_of(tab: BrowserTab, selector: Str) -> Text { tab.texts(css(selector)).join(" | ") }

// Which of 50 pixels have this color, on the line down the middle of a cell.
pub fn stripe_of(tab: BrowserTab, x: Int, y: Int, color: Str) -> List<Int> {
  (left, top) = pixel_of(tab, F64(x), F64(y) - 0.5)
  (_, bottom) = pixel_of(tab, F64(x), F64(y) + 0.5)
  var stripe = List<Int>()
  for step in 0..50 {
    found = tab.color_at(css("#map"), left, top + (bottom - top) * F64(step) / 50.0)
    if hex_of(found) == color { stripe.push(step) }
  }

  stripe
}

pub fn shows_color(tab: BrowserTab, x: Int, y: Int, color: Str) -> Bool {
  not stripe_of(tab, x, y, color).is_empty()
}

pub fn point(tab: BrowserTab, x: Int, y: Int) {
  pixel = pixel_of(tab, F64(x), F64(y))
  tab.point_at(css("#map"), pixel.0, pixel.1)
}

// Presses on the first cell and moves through the rest, without letting go.
pub fn press_along(tab: BrowserTab, cells: [(Int, Int)]) {
  for i, (x, y) in cells {
    point(tab, x, y)
    if i == 0 { tab.pointer_down() }
  }
}

pub fn use_tool(tab: BrowserTab, tool: Str, cells: [(Int, Int)]) {
  tab.click(tool)
  press_along(tab, cells)
  tab.pointer_up()
}

pub fn choose_village(tab: BrowserTab, item: Str) {
  tab.click("My village")
  tab.click(item)
}

// The link that Share copies, without the site's name.
pub fn link_in(tab: BrowserTab) -> Text {
  tab.click("Share")
  "/?{tab.copied()?.cut('?').1 else panic("no link was copied")}"
}

// The whole of the village that's open, read from its link.
pub fn shown_in(tab: BrowserTab) -> Village? {
  sketch.parse_link(try link_in(tab).strip_prefix("/?village="))
}

pub fn can_bring_back(tab: BrowserTab) -> Bool {
  tab.click("My village")
  is_enabled = tab.is_enabled("Bring back my last village")
  tab.press("escape")
  is_enabled
}

pub fn bring_back(tab: BrowserTab) -> Village? {
  choose_village(tab, "Bring back my last village")
  shown_in(tab)
}

// Two villages that are worth keeping when they're replaced.
pub const dairy_village = first_village_with([(at(5, 8), :door(:dairy))])

pub fn field_with_tree() -> Village {
  var field = Village(first_village.kennel)
  field.put(at(0, 5), :tree)
  field
}

// What the page calls a cell when it's pointed at.
pub fn name_at(tab: BrowserTab, x: Int, y: Int) -> Text {
  point(tab, x, y)
  text_of(tab, ".whiffs h2")
}

// It pauses first, since a morning with nothing to follow would end between the two skips.
pub fn play_a_day(tab: BrowserTab) {
  tab.click("Start a new day")
  tab.click("Pause")
  tab.click("Skip to dawn")
  tab.click("Skip to breakfast")
}

// How the morning stands. The line about going home is there only while the diary is open.
pub fn outcome(tab: BrowserTab) -> Text { text_of(tab, ".time, .score, p.progress, .trot") }

// Watches a day or a morning that's playing, and pauses it once he has taken this many paces.
pub fn pause_after(tab: BrowserTab, paces: Int) {
  if tab.attribute("Hurry", "aria-pressed") != "true" { tab.click("Hurry") }
  expect becomes_true(90s, () => text_of(tab, "p.progress").ends_with("· {paces} of 120 paces"))
  tab.click("Pause")
}

// Opens a resident's errands, unless they're open already.
pub fn plan_for(tab: BrowserTab, resident: Source) {
  tab.click("Errands")
  opener = css("#errands-{resident.name} > button")
  if tab.attribute(opener, "aria-expanded") != "true" { tab.click(opener) }
}

pub fn set_hour(tab: BrowserTab, resident: Source, hour: Int) {
  plan_for(tab, resident)
  tab.type("Leaves at", "{hour}:00")
}

// What the Errands tab says of a resident.
pub fn errands_of(tab: BrowserTab, resident: Source) -> Text {
  tab.click("Errands")
  text_of(tab, "#errands-{resident.name} .summary > *")
}
