// How planning goes with the day, Undo, saving, links and puzzles.
import test_tabs { BrowserTab, css, wait }
import ./helpers {
  choose_puzzle, choose_village, errands_of, link_in, open_page, plan_for, play_a_day, point,
  set_hour, text_of, use_tool,
}

with test_tabs

const usual_ada = "Ada leaves at 9:00, with lavender | Bakery → Fish stall | Back at 12:40"
const late_ada = "Ada leaves at 16:00, with lavender | Bakery → Fish stall | Back at 19:40"
const note = "The dots show the new routes. Start a new day to see what Biscuit makes of them."

fn with_late_ada() -> BrowserTab {
  tab = open_page()
  set_hour(tab, :ada, 16)
  tab
}

fn scents_at(tab: BrowserTab, x: Int, y: Int) -> Text {
  point(tab, x, y)
  text_of(tab, ".whiffs li").replace("✓ ", "")
}

test "a change during a day plays it out on the old errands, and the next day has the new ones" {
  set_time_limit(120s)
  tab = open_page()
  tab.click("Skip to breakfast")
  tab.click("Start a new day")
  wait(2s)
  tab.click("Pause")
  set_hour(tab, :ada, 16)
  expect text_of(tab, ".time, .score") == "Breakfast | Score: 201"
  expect scents_at(tab, 8, 4) == "sausages 22% | woodsmoke 12%"
  tab.click("Biscuit’s diary")
  expect tab.is_visible(note)

  play_a_day(tab)
  expect text_of(tab, ".score") == "Score: 217" and not tab.is_visible(note)
  expect scents_at(tab, 8, 4)
    == "warm bread 31% | sausages 22% | herring 20% | lavender 13% | woodsmoke 12%"
}

test "choosing the hour that's set doesn't end the morning, or make a step" {
  set_time_limit(120s)
  tab = open_page()
  set_hour(tab, :ada, 9)
  tab.fire_event("Leaves at", "change")
  expect text_of(tab, ".time") == "Dawn"
  expect tab.is_disabled("Undo") and tab.is_disabled("Usual errands")
}

test "each change is one step of Undo, in order with building" {
  set_time_limit(120s)
  tab = with_late_ada()
  use_tool(tab, "Clear", [(14, 8)])
  tab.click("Usual errands")
  var seen = [errands_of(tab, :ada)].list()
  for button in ["Undo", "Undo", "Undo", "Redo"] {
    tab.click(button)
    seen.push(errands_of(tab, :ada))
  }

  expect seen == [
    "Ada leaves at 9:00, with lavender | Bakery → Fish stall (not here) | Back at 10:15",
    "Ada leaves at 16:00, with lavender | Bakery → Fish stall (not here) | Back at 17:15",
    late_ada,
    usual_ada,
    late_ada,
  ]
  expect tab.value("Leaves at") == "16"
}

test "the first village with changed errands is kept when it's replaced" {
  set_time_limit(120s)
  tab = with_late_ada()
  choose_village(tab, "Start from the first village")
  expect errands_of(tab, :ada) == usual_ada
  tab.reload()
  choose_village(tab, "Bring back my last village")
  expect errands_of(tab, :ada) == late_ada
  play_a_day(tab)
  expect text_of(tab, ".score") == "Score: 217"
}

test "a link has the errands, is refused without its last letter, and is the old one after Undo" {
  set_time_limit(120s)
  tab = open_page()
  usual_link = link_in(tab)
  set_hour(tab, :ada, 16)
  link = link_in(tab)

  friend = open_page(address: link, browser: "friend")
  expect friend.is_visible("A friend’s village") and errands_of(friend, :ada) == late_ada
  friend.click("Let Biscuit out")
  friend.click("Skip to breakfast")
  expect text_of(friend, ".score") == "Score: 217"
  friend.click("Back to my village")
  expect errands_of(friend, :ada) == usual_ada

  friend.visit(link.first_bytes(link.size - 1))
  wait(1s)
  expect friend.has_text(css(".toast"), "doesn’t have a whole village")
  expect friend.is_visible("My village") and errands_of(friend, :ada) == usual_ada

  tab.click("Undo")
  expect link_in(tab) == usual_link
}

test "a friend's errands can be changed, and are saved only if the village is made one's own" {
  set_time_limit(120s)
  tab = open_page()
  link = link_in(tab)
  for (button, saved) in [("Back to my village", usual_ada), ("Make it my village", late_ada)] {
    tab.visit(link)
    set_hour(tab, :ada, 16)
    expect errands_of(tab, :ada) == late_ada
    tab.click(button)
    tab.reload()
    expect errands_of(tab, :ada) == saved
  }
}

test "a puzzle has the usual errands and no way to change them, and one's own wait with Undo" {
  set_time_limit(120s)
  tab = with_late_ada()
  controls = css(".leaf :is(button, select)")
  expect tab.count(controls) > 0
  choose_puzzle(tab, "2. Cold stone")
  expect text_of(tab, ".departure") == "Ada leaves at 9:00, with lavender"
  expect tab.count(controls) == 0 and tab.is_visible("A puzzle’s errands can’t be changed.")
  tab.click("Back to my village")
  expect errands_of(tab, :ada) == late_ada
  tab.click("Undo")
  expect errands_of(tab, :ada) == usual_ada
}

test "two tabs follow each other's errands, and Undo can't erase the other's" {
  set_time_limit(120s)
  (first, second) = (open_page(), open_page())
  plan_for(second, :ada)
  set_hour(first, :ada, 16)
  wait(1s)
  expect second.value("Leaves at") == "16"
  set_hour(second, :bram, 11)
  wait(1s)
  expect errands_of(first, :ada) == late_ada and first.is_disabled("Undo")
  expect errands_of(first, :bram).starts_with("Bram leaves at 11:00")
}

test "a change puts down a building that's in hand, back where it was" {
  set_time_limit(120s)
  tab = open_page()
  use_tool(tab, "Move", [(2, 1)])
  point(tab, 4, 7)
  set_hour(tab, :ada, 16)
  expect errands_of(tab, :ada) == late_ada and not tab.is_visible("Now pick its new spot.")
  tab.click("Undo")
  expect errands_of(tab, :ada) == usual_ada and tab.is_disabled("Undo")
}

test "a call that's being moved can be taken away by another tab" {
  set_time_limit(120s)
  (first, second) = (open_page(), open_page())
  for tab in [first, second] { plan_for(tab, :ada) }
  first.press_in("Move Bakery", "enter")
  first.press("down")
  second.click("Remove Bakery")
  wait(1s)
  first.press("enter")
  wait(1s)
  for tab in [first, second] { expect text_of(tab, ".call > span") == "Fish stall" }
}
