// What the notebook says: the score, the diary, the list of errands and the scents on a cell.
import test_tabs { becomes_true, css }
import ../helpers { open_clearing, open_page, pause_after, play_a_day, point, text_of, use_tool }

with test_tabs

test "the diary tells the first morning, and its points add up to the score" {
  tab = open_page()
  expect text_of(tab, ".score") == "Score: 0"
  tab.click("Skip to breakfast")
  expect tab.texts(css(".chapters p")) == [
    "Traced the woodsmoke to Bram’s door.",
    "Traced the lavender to Ada’s door.",
    "Traced the warm bread to the bakery.",
    "Traced the sausages to the butcher’s.",
    "Traced the mint tea to Dev’s door.",
    "Traced the roses to Cora’s door.",
    "Lost the herring where the trail had faded.",
    "Lost the herring at the water’s edge.",
  ]
  expect text_of(tab, ".chapters b") == "+11 | +41 | +37 | +37 | +23 | +52"
  expect text_of(tab, ".scoreboard p")
    == "Score: 201 | A decent walk | 6 of 7 traced · 62 of 120 paces"
  expect text_of(tab, ".missed li") == "Missed the fish stall: he lost its trail."
}

test "the verdict changes at 250 points, and the best morning outlasts an Undo" {
  set_time_limit(120s)
  progress = "7 of 7 traced · 50 of 120 paces"
  tab = open_page()
  use_tool(tab, "Move", [(14, 8), (9, 8)])
  play_a_day(tab)
  expect text_of(tab, ".scoreboard p") == "Score: 249 | A decent walk | {progress}"
  use_tool(tab, "Move", [(9, 8), (9, 9)])
  play_a_day(tab)
  expect text_of(tab, ".scoreboard p") == "Score: 250 | Tail up, nose down | {progress}"
  tab.click("Undo")
  play_a_day(tab)
  expect text_of(tab, ".scoreboard > *")
    == "Score: 249 | A decent walk | {progress} | Your best morning: 250"
}

test "the diary tells of a scent that he gave up on, which scores nothing" {
  tab = open_clearing(["....~A", ".~K..k", "..S..."])
  tab.click("Skip to breakfast")
  expect tab.texts(css(".chapters p")) == [
    "Traced the herring to the fish stall.",
    "Traced the warm bread to the bakery.",
    "Gave up on the lavender, with no way on that he hadn’t tried.",
  ]
  expect text_of(tab, ".chapters .lost p")
    == "Gave up on the lavender, with no way on that he hadn’t tried."
  expect text_of(tab, ".chapters .lost small") == "6 paces. Ada had carried it."
  expect text_of(tab, ".score, .chapters b") == "Score: 28 | +16 | +12"
}

test "a trail is said to have faded only where none of it is left" {
  set_time_limit(120s)
  tab = open_page()
  use_tool(tab, "Stream", [(9, 8)])
  play_a_day(tab)
  expect text_of(tab, ".score, p.progress") == "Score: 212 | 6 of 7 traced · 68 of 120 paces"
  expect tab.texts(css(".chapters li:nth-child(n + 7) :is(p, small)")) == [
    "Lost the herring at the water’s edge.",
    "2 paces. Dev had carried it.",
    "Lost the herring where the trail had faded.",
    "5 paces. Dev had carried it.",
  ]
}

test "after one pace into a dead end, the diary says that he gave up" {
  set_time_limit(120s)
  tab = open_page()
  use_tool(tab, "Kennel", [(15, 8)])
  play_a_day(tab)
  expect text_of(tab, ".score, p.progress") == "Score: 14 | 1 of 7 traced · 12 of 120 paces"
  expect tab.texts(css(".chapters li:is(:nth-child(3), :nth-child(5)) :is(p, small)")) == [
    "Gave up on the roses, with no way on that he hadn’t tried.",
    "1 pace. Cora had carried it.",
    "Gave up on the lavender, with no way on that he hadn’t tried.",
    "1 pace. Ada had carried it.",
  ]
}

test "chapters in a row with the same headline are one entry" {
  set_time_limit(120s)
  tab = open_page()
  use_tool(tab, "Cobbles", [(14, 6)])
  play_a_day(tab)
  expect text_of(tab, ".score, p.progress") == "Score: 235 | 6 of 7 traced · 86 of 120 paces"
  expect tab.count(css(".chapters li")) == 8
  expect tab.texts(css(".chapters b")).sum(points => points.to_int() else 0) == 235
  expect tab.texts(css(".chapters li:nth-child(n + 7) :is(p, small)")) == [
    "Lost the mint tea at the water’s edge.",
    "2 paces. Dev had carried it.",
    "Lost the mint tea where the trail had faded.",
    "2 times, 2 paces in all.",
  ]
}

test "an entry counts up while the morning is watched" {
  set_time_limit(120s)
  tab = open_page()
  use_tool(tab, "Cobbles", [(14, 6)])
  tab.reload()
  tab.click("Hurry")
  tab.click("Let Biscuit out")
  for small in ["1 pace. Dev had carried it.", "2 times, 2 paces in all."] {
    expect becomes_true(60s, () => text_of(tab, ".chapters li:nth-child(n + 8) small") == small)
  }
}

test "the errands say who goes where, and what they have to skip" {
  tab = open_page()
  tab.click("Errands")
  expect tab.is_visible("Cora leaves at 12:00, with roses")
  expect tab.texts(css(".errands small")) == [
    "Bakery → Fish stall",
    "Butcher → Bakery → Ada",
    "Dairy (not here) → Fish stall → Bram",
    "Fish stall → Butcher → Cora",
  ]
  expect text_of(tab, ".homecoming")
    == "Back at 12:40 | Back at 13:05 | Back at 16:00 | Back at 17:55"
}

test "someone who can make none of their calls stays home" {
  tab = open_clearing(["A.tKk"])
  tab.click("Errands")
  expect text_of(tab, ".summary > *")
    == "Ada would leave at 9:00 | Bakery (no way through) → Fish stall (not here) | Stays home"
}

test "the errands follow the village as it's built" {
  tab = open_page()
  tab.click("Errands")
  use_tool(tab, "Dairy", [(5, 8)])
  expect tab.is_visible("Dairy → Fish stall → Bram")
}

// Bram steps out at tick 24. That step wears 30 off his 1000, and the 239 ticks to dawn take 1
// each.
test "pointing at a cell shows what's left on it" {
  tab = open_page()
  point(tab, 2, 6)
  expect text_of(tab, ".whiffs li") == "woodsmoke 74%"
  bar = tab.bounding_box(css(".whiffs i")).width / tab.bounding_box(css(".whiffs li")).width
  expect (bar * 100.0).round() == 74.0
  point(tab, 14, 6)
  expect text_of(tab, ".whiffs h2, .whiffs p") == "In the stream | No trails here."
}

test "with the pointer off the map, the scents are those where he stands" {
  set_time_limit(120s)
  tab = open_page()
  tab.click("Let Biscuit out")
  pause_after(tab, 46)
  under_nose = text_of(tab, ".whiffs li")
  point(tab, 14, 5)
  expect under_nose.contains("herring") and under_nose == text_of(tab, ".whiffs li")
}
