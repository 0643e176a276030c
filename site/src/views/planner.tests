import test_tabs { BrowserTab, css, wait }
import ../helpers {
  choose_village, errands_of, link_to, name_at, open_page, outcome, plan_for, play_a_day, set_hour,
  text_of, use_tool,
}
import ../rules/helpers as villages
import ../rules/plan { Plan }
import ../rules/source

with test_tabs

fn add_call(tab: BrowserTab, place: Str) {
  tab.click("Add a call")
  tab.click(css("[role=menuitem]", text: place))
}

fn move_up(tab: BrowserTab, place: Str, times: Int) {
  tab.press_in("Move {place}", "enter")
  for _ in 0..times { tab.press("up") }
  tab.press("enter")
}

test "a late start skips what's too far, wherever it is on the list" {
  set_time_limit(120s)
  tab = open_page()
  set_hour(tab, :ada, 20)
  expect errands_of(tab, :ada)
    == "Ada leaves at 20:00, with lavender | Bakery → Fish stall (too far) | Back at 21:15"
  move_up(tab, "Fish stall", 1)
  expect errands_of(tab, :ada)
    == "Ada leaves at 20:00, with lavender | Fish stall (too far) → Bakery | Back at 21:15"
  expect text_of(tab, ".call > span") == "Fish stall (too far) | Bakery"
  play_a_day(tab)
  expect outcome(tab).starts_with("Breakfast | Score: 194 |")

  set_hour(tab, :ada, 22)
  expect errands_of(tab, :ada)
    == "Ada would leave at 22:00 | Fish stall (too far) → Bakery (too far) | Stays home"
  play_a_day(tab)
  expect outcome(tab).starts_with("Breakfast | Score: 187 |")
  tab.click("Usual errands")
  play_a_day(tab)
  expect outcome(tab).starts_with("Breakfast | Score: 201 |") and tab.is_disabled("Usual errands")
}

test "the page offers the hours from 9 to 22, and no place twice, nor their own home" {
  set_time_limit(120s)
  tab = open_page()
  plan_for(tab, :bram)
  expect tab.texts(css("#planner option")) == List.filled_by(14, i => "{9 + i}:00")
  tab.click("Add a call")
  expect text_of(tab, "[role=menuitem]") == "Fish stall | Dairy | Cora | Dev | Elsie | Finn"
}

test "a fourth call goes last, leaves no room for a fifth, and can be moved to the front" {
  set_time_limit(120s)
  tab = open_page()
  plan_for(tab, :bram)
  add_call(tab, "Dev")
  expect errands_of(tab, :bram).ends_with("| Butcher → Bakery → Ada → Dev | Back at 15:10")
  expect not tab.is_visible("Add a call")
  play_a_day(tab)
  expect outcome(tab) == "Breakfast | Score: 235 | 6 of 7 traced · 74 of 120 paces"

  move_up(tab, "Dev", 3)
  expect errands_of(tab, :bram).ends_with("| Dev → Butcher → Bakery → Ada | Back at 14:00")
  play_a_day(tab)
  expect outcome(tab) == "Breakfast | Score: 219 | 6 of 7 traced · 62 of 120 paces"
  tab.click("Undo")
  expect text_of(tab, ".call > span") == "Butcher | Bakery | Ada | Dev"
}

test "someone with no calls stays home when their home is moved, but not once it's cleared" {
  set_time_limit(120s)
  at_home = "Dev would leave at 14:00 | No calls | Stays home"
  tab = open_page()
  plan_for(tab, :dev)
  for place in ["Butcher", "Cora", "Fish stall"] { tab.click("Remove {place}") }
  expect errands_of(tab, :dev) == at_home
  tab.click(css(".tool", text: "Fish stall"))
  expect text_of(tab, ".hint") == "Herring, for Ada and Cora."
  expect tab.attribute(css(".tool", text: "Fish stall"), "data-tip") == "Herring, for Ada and Cora."
  play_a_day(tab)
  expect outcome(tab) == "Breakfast | Score: 105 | 4 of 7 traced · 28 of 120 paces"
  tab.click("Biscuit’s diary")
  expect tab.texts(css(".missed li")).has("Missed Dev’s door: nobody carried its scent.")

  use_tool(tab, "Move", [(9, 10), (8, 10)])
  expect errands_of(tab, :dev) == at_home
  use_tool(tab, "Clear", [(8, 10)])
  use_tool(tab, "Home", [(9, 10)])
  expect errands_of(tab, :dev)
    == "Dev leaves at 14:00, with mint tea | Fish stall → Butcher → Cora | Back at 17:55"
  play_a_day(tab)
  expect outcome(tab).starts_with("Breakfast | Score: 201 |")
  for _ in 0..2 { tab.click("Undo") }
  expect errands_of(tab, :dev) == at_home and name_at(tab, 8, 10) == "At Dev’s door"
}

test "everyone has to be home before 23:00, and not just by then" {
  set_time_limit(120s)
  tab = open_page()
  choose_village(tab, "Start from an empty field")
  for (tool, x, y) in [("Home", 3, 5), ("Bakery", 5, 5), ("Fish stall", 4, 6)] {
    use_tool(tab, tool, [(x, y)])
  }

  set_hour(tab, :ada, 21)
  expect errands_of(tab, :ada).ends_with("| Bakery → Fish stall | Back at 22:00")
  set_hour(tab, :ada, 22)
  expect errands_of(tab, :ada).ends_with("| Bakery → Fish stall (too far) | Back at 22:35")
}

test "the keys alone can plan a day, and the focus is never lost" {
  set_time_limit(120s)
  tab = open_page()
  tab.click("Errands")
  tab.focus(css("#errands-bram > button"))
  for key in ["enter", "tab", "down"] { tab.press(key) }
  expect tab.value("Leaves at") == "11"
  tab.press("ctrl+z")
  expect tab.value("Leaves at") == "10"
  tab.press("ctrl+shift+z")

  for key in ["tab", "enter", "down", "enter"] { tab.press(key) }
  expect text_of(tab, ".call > span") == "Bakery | Butcher | Ada"
  for key in ["tab", "enter"] { tab.press(key) }
  expect text_of(tab, ".call > span") == "Bakery | Ada"
  expect tab.count(css("#planner:focus-within")) == 1

  // The letters that pick a place aren't taken as shortcuts.
  for name in ["fin", "els"] {
    tab.press_in("Add a call", "enter")
    for letter in name.chars { tab.press("{letter}") }
    tab.press("enter")
    expect tab.count(css("#planner:focus-within")) == 1
    expect tab.attribute(css(".nose"), "aria-pressed") == "false"
  }

  expect text_of(tab, ".call > span") == "Bakery | Ada | Finn (not here) | Elsie (not here)"
  tab.press_in("Usual errands", "enter")
  expect tab.is_disabled("Usual errands") and tab.count(css("#planner:focus-within")) == 1
}

test "a call can be dragged, and one that's put back where it was changes nothing" {
  set_time_limit(120s)
  tab = open_page()
  plan_for(tab, :bram)
  move_up(tab, "Butcher", 1)
  expect text_of(tab, ".time") == "Dawn" and tab.is_disabled("Undo")
  tab.drag("Move Ada", "Move Butcher")
  wait(1s)
  expect text_of(tab, ".call > span") == "Ada | Butcher | Bakery"
}

test "six residents with the longest lists fit a phone" {
  set_time_limit(120s)
  var village = villages.clearing(["AtBtCtDtEtFtKtSt", "tttttttttttttttt", "UtYtk"])
  for resident in source.homes {
    village.set_plan(Plan { resident, hour: 22, calls: [:fish_stall, :butcher, :bakery, :dairy] })
  }

  tab = open_page(address: link_to(village))
  tab.resize(390, 800)
  plan_for(tab, :finn)
  expect tab.count(css(".summary")) == 6
  expect not tab.overflows_horizontally(css("html"))
    and not tab.overflows_horizontally(css(".leaf"))
  tab.click("Remove Dairy")
  add_call(tab, "Elsie")
  expect tab.texts(css(".call > span")).last() == "Elsie (no way through)"
}
