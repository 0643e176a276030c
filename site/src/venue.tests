// Going between the player's own village, a puzzle and a friend's link.
import test_tabs { BrowserTab, css, wait }
import ./helpers {
  choose_puzzle, choose_village, link_in, name_at, open_clearing, open_page, open_puzzle,
  play_a_day, text_of, use_tool,
}

with test_tabs

test "a puzzle leaves the player's village and best score alone" {
  tab = open_puzzle("6. The scenic route")
  use_tool(tab, "Tree", [(2, 2)])
  play_a_day(tab)
  tab.click("Back to my village")
  expect name_at(tab, 2, 2) == "On this lawn" and tab.is_disabled("Undo")
  tab.click("Skip to breakfast")
  expect tab.is_visible("Your best morning: 201")
}

test "Undo still brings the village back after a look at a puzzle" {
  tab = open_page()
  use_tool(tab, "Dairy", [(5, 8)])
  choose_village(tab, "Start from an empty field")
  choose_puzzle(tab, "1. Wet paws")
  tab.click("Back to my village")
  tab.press("ctrl+z")
  expect name_at(tab, 5, 8) == "At the dairy"
}

// What's on three cells after each press of a button, for as long as it can be pressed.
fn views_along(tab: BrowserTab, button: Str) -> List<List<Text>> {
  var views = List<List<Text>>()
  while not tab.is_disabled(button) {
    tab.click(button)
    views.push([5, 6, 9].map(x => name_at(tab, x, 5)))
  }

  views
}

test "whatever is done in other villages, Undo and Redo have the player's own steps and no others" {
  set_time_limit(120s)
  tab = open_clearing(["k"])
  tab.click("Make it my village")
  use_tool(tab, "Dairy", [(5, 5)])
  use_tool(tab, "Stream", [(6, 5)])
  tab.click("Undo")

  for title in ["1. Wet paws", "3. Just out of reach"][..each(1, 2)] {
    choose_puzzle(tab, title)
    expect tab.is_disabled("Undo") and tab.is_disabled("Redo")
    use_tool(tab, "Cobbles", [(9, 5)])
  }

  tab.click("Back to my village")
  expect views_along(tab, "Redo") == [["At the dairy", "In the stream", "Under this tree"]]
  expect views_along(tab, "Undo") == [
    ["At the dairy", "Under this tree", "Under this tree"],
    ["Under this tree", "Under this tree", "Under this tree"],
    ["On these cobbles", "On these cobbles", "On this lawn"],
  ]
}

test "a shared link opens that village, and replaces one's own only when asked" {
  set_time_limit(120s)
  tab = open_page()
  use_tool(tab, "Dairy", [(5, 8)])
  link = link_in(tab)
  tab.click("Undo")

  tab.visit(link)
  expect name_at(tab, 5, 8) == "At the dairy"
  use_tool(tab, "Tree", [(6, 8)])
  tab.click("Back to my village")
  tab.reload()
  expect name_at(tab, 5, 8) == "On this lawn"

  tab.visit(link)
  tab.click("Make it my village")
  tab.reload()
  expect name_at(tab, 5, 8) == "At the dairy" and tab.is_visible("My village")
}

test "a friend's village that's kept isn't given the morning of the one that it replaced" {
  tab = open_clearing(["A...K", "tk"])
  tab.click("Make it my village")
  expect text_of(tab, ".scoreboard p")
    == "Score: 0 | Points so far | 0 of 2 traced · 0 of 120 paces"
}

test "a friend's morning becomes the player's best with their village, and Undo leaves it" {
  set_time_limit(120s)
  tab = open_clearing(["A...K", "tttk"])
  for button in ["Make it my village", "Undo"] { tab.click(button) }
  tab.reload()
  expect name_at(tab, 8, 1) == "At the bakery" and tab.is_visible("Your best morning: 29")
}

type Arrival = by_link | by_keeping | by_coming_back | from_another_tab

test "however a village is reached, he waits at dawn on its own trails, and scores its own morning" {
  set_time_limit(120s)
  rows = ["A...K", "tttk"]
  tab = match each(Arrival.all) {
    :by_link => open_clearing(rows)
    :by_keeping => {
      visitor = open_clearing(rows)
      visitor.click("Skip to breakfast")
      visitor.click("Make it my village")
      visitor
    }
    :by_coming_back => {
      player = open_puzzle("6. The scenic route")
      player.click("Skip to breakfast")
      open_clearing(rows).click("Make it my village")
      player.click("Back to my village")
      player
    }
    :from_another_tab => {
      watcher = open_page()
      watcher.click("Skip to breakfast")
      open_clearing(rows).click("Make it my village")
      watcher
    }
  }

  wait(1s)
  expect text_of(tab, ".time, .legend button") == "Dawn | warm bread | lavender"
  tab.click("Skip to breakfast")
  expect text_of(tab, ".score, .chapters b") == "Score: 29 | +12 | +17"
}

test "a link that has been cut short says so" {
  tab = open_page(address: "/?village=ttggggk")
  wait(1s)
  expect tab.has_text(css(".toast"), "doesn’t have a whole village")
    and tab.is_visible("My village")
}
