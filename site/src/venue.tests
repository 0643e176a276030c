import test_tabs { BrowserTab, becomes_true, css, wait }
import ./helpers {
  choose_puzzle, choose_village, link_in, name_at, open_clearing, open_page, open_puzzle,
  play_a_day, press_along, shown_in, text_of, use_tool,
}
import ./rules/first_village { first_village }

with test_tabs

test "a wrong answer can be tried again, and a right one is remembered" {
  set_time_limit(120s)
  tab = open_puzzle("1. Wet paws")
  use_tool(tab, "Cobbles", [(8, 10)])
  play_a_day(tab)
  expect text_of(tab, ".brief b") == "Not quite. Try again."
  tab.click("Start over")
  use_tool(tab, "Cobbles", [(9, 5)])
  play_a_day(tab)
  expect text_of(tab, ".brief b") == "Solved. Good dog!"
  tab.click("Next puzzle")
  expect text_of(tab, ".brief h2, .brief b") == "2. Cold stone | 2 changes left"
  tab.reload()
  expect text_of(tab, "#puzzles") == "Puzzles 1/6"
}

test "the last puzzle leads back home, and its mornings aren't the player's best" {
  set_time_limit(120s)
  tab = open_puzzle("6. The scenic route")
  tab.click("Skip to breakfast")
  expect text_of(tab, ".score, .verdict") == "Score: 436 | Worth baying about"
  for cell in [(2, 2), (14, 5)] { use_tool(tab, "Tree", [cell]) }
  play_a_day(tab)
  expect text_of(tab, ".brief b, .scoreboard > *")
    == "Solved. Good dog! | Score: 626 | Best in show | 10 of 10 traced · 94 of 120 paces"
  tab.click("Back home")
  expect text_of(tab, "#puzzles, .time") == "Puzzles 1/6 | Dawn"
  expect text_of(tab, ".scoreboard > *")
    == "Score: 0 | Points so far | 0 of 7 traced · 0 of 120 paces"
  expect name_at(tab, 2, 2) == "On this lawn" and shown_in(tab) == first_village
}

test "the card stops saying Solved when the answer is undone" {
  set_time_limit(120s)
  tab = open_puzzle("1. Wet paws")
  use_tool(tab, "Cobbles", [(9, 5)])
  play_a_day(tab)
  expect text_of(tab, ".brief footer > *") == "Solved. Good dog! | Next puzzle"
  tab.click("Undo")
  expect text_of(tab, ".brief footer > *") == "1 change left | Start over"
  expect tab.is_disabled("Start over") and text_of(tab, "#puzzles") == "Puzzles 1/6"
  tab.click("Redo")
  expect text_of(tab, ".brief footer > *") == "Solved. Good dog! | Next puzzle"
}

type Departure = by_undoing | by_building | by_painting_over | in_mid_stroke | before_breakfast

test "however the map leaves the village that solved a puzzle, the card counts changes until it's back" {
  set_time_limit(120s)
  departure = each(Departure.all)
  tab = open_puzzle("6. The scenic route")
  for cell in [(2, 2), (14, 5)] { use_tool(tab, "Tree", [cell]) }
  if departure == :before_breakfast { tab.click("Start a new day") } else { play_a_day(tab) }

  match departure {
    :by_undoing | :before_breakfast => tab.click("Undo")
    :by_building => use_tool(tab, "Stream", [(0, 3)])
    :by_painting_over => use_tool(tab, "Lawn", [(2, 2)])
    :in_mid_stroke => press_along(tab, [(0, 3)])
  }

  left = if departure is :by_building | :in_mid_stroke { 0 } else { 2 }
  expect text_of(tab, ".brief footer > *") == "{left} changes left | Start over"
  expect tab.count(css(".brief.solved")) == 0 and text_of(tab, "#puzzles") == "Puzzles 1/6"

  tab.press(if departure is :by_undoing | :before_breakfast { "ctrl+shift+z" } else { "ctrl+z" })
  expect text_of(tab, ".brief.solved footer > *") == "Solved. Good dog! | Back home"
}

test "a stroke stops where the budget runs out" {
  tab = open_puzzle("3. Just out of reach")
  expect tab.is_disabled("Stream") and tab.is_disabled("Move")
  use_tool(tab, "Cobbles", [(2, 4), (9, 4), (11, 4)])
  expect name_at(tab, 5, 4) == "On these cobbles" and name_at(tab, 6, 4) == "On this lawn"
  expect text_of(tab, ".brief b") == "0 changes left" and tab.count(css(".toast")) == 1
}

test "a drag skips the cells that are refused, and goes on from there" {
  set_time_limit(120s)
  tab = open_puzzle("6. The scenic route")
  for x in 3..=5 { use_tool(tab, "Tree", [(x, 2)]) }
  (cobbles, tree) = ("On these cobbles", "Under this tree")
  use_tool(tab, "Cobbles", [(3, 2), (3, 3), (4, 3), (5, 3)])
  expect [3, 4, 5].map(x => name_at(tab, x, 2)) == [cobbles, tree, tree]
  tab.click("Undo")
  use_tool(tab, "Cobbles", [(3, 2), (3, 3), (4, 3), (5, 3), (5, 2)])
  expect [3, 4, 5].map(x => name_at(tab, x, 2)) == [cobbles, tree, cobbles]

  // The cell that it begins on may be refused too.
  tab.click("Undo")
  use_tool(tab, "Cobbles", [(4, 1), (4, 2)])
  expect [1, 2].map(y => name_at(tab, 4, y)) == ["On this lawn", cobbles]
}

test "a puzzle's own buildings stay put, but the new home can be moved" {
  tab = open_puzzle("4. A new neighbor")
  use_tool(tab, "Home", [(1, 3), (1, 6)])
  use_tool(tab, "Home", [(3, 7)])
  use_tool(tab, "Home", [(3, 7), (8, 2)])
  expect name_at(tab, 1, 3) == "At Ada’s door" and name_at(tab, 8, 2) == "At Bram’s door"
}

test "each refusal says why, and a drag that's refused all along is no step of Undo" {
  set_time_limit(120s)
  fixed = "This puzzle’s buildings stay where they are."
  tab = open_puzzle("4. A new neighbor")
  use_tool(tab, "Home", [(1, 3), (1, 6)])
  expect tab.is_visible(fixed) and name_at(tab, 1, 3) == "At Ada’s door"
  expect becomes_true(10s, () => not tab.is_visible(fixed))

  use_tool(tab, "Home", [(12, 3)])
  expect name_at(tab, 12, 3) == "At Bram’s door"
  use_tool(tab, "Home", [(5, 8), (6, 8)])
  expect tab.is_visible("There are no changes left. Undo one to try something else.")
  expect name_at(tab, 5, 8) == "On this lawn" and name_at(tab, 6, 8) == "On this lawn"

  tab.click("Undo")
  expect name_at(tab, 12, 3) == "On this lawn"
  expect text_of(tab, ".brief b") == "1 change left" and tab.is_disabled("Undo")
}

test "a new home that was put on a tree can be moved, and the tree comes back" {
  set_time_limit(120s)
  tab = open_puzzle("4. A new neighbor")
  use_tool(tab, "Home", [(7, 2)])
  use_tool(tab, "Home", [(7, 2), (9, 3)])
  expect tab.count(css(".toast")) == 0 and text_of(tab, ".brief b") == "0 changes left"
  expect name_at(tab, 9, 3) == "At Bram’s door" and name_at(tab, 7, 2) == "Under this tree"
  tab.click("Undo")
  expect name_at(tab, 7, 2) == "At Bram’s door" and name_at(tab, 9, 3) == "On this lawn"
}

test "a puzzle leaves the player's village and best score alone" {
  tab = open_puzzle("6. The scenic route")
  use_tool(tab, "Tree", [(2, 2)])
  play_a_day(tab)
  tab.click("Back to my village")
  expect name_at(tab, 2, 2) == "On this lawn" and tab.is_disabled("Undo")
  tab.click("Skip to breakfast")
  expect tab.is_visible("Your best morning: 201")
}

test "an empty field has a morning too, and Undo brings the village back" {
  tab = open_page()
  choose_village(tab, "Start from an empty field")
  play_a_day(tab)
  expect text_of(tab, ".verdict") == "Nothing to wag about"
  tab.click("Errands")
  expect tab.is_visible("Nobody lives here yet. Build a home.")
  tab.click("Undo")
  expect name_at(tab, 8, 1) == "At the bakery"
}

test "Undo still brings the village back after a look at a puzzle" {
  tab = open_page()
  use_tool(tab, "Dairy", [(5, 8)])
  choose_village(tab, "Start from an empty field")
  choose_puzzle(tab, "1. Wet paws")
  tab.click("Back to my village")
  tab.press("ctrl+z")
  expect name_at(tab, 5, 8) == "At the dairy"
}

// What's on three cells after each press of a button, for as long as it can be pressed.
fn views_along(tab: BrowserTab, button: Str) -> List<List<Text>> {
  var views = List<List<Text>>()
  while not tab.is_disabled(button) {
    tab.click(button)
    views.push([5, 6, 9].map(x => name_at(tab, x, 5)))
  }

  views
}

test "whatever is done in other villages, Undo and Redo have the player's own steps and no others" {
  set_time_limit(120s)
  tab = open_clearing(["k"])
  tab.click("Make it my village")
  use_tool(tab, "Dairy", [(5, 5)])
  use_tool(tab, "Stream", [(6, 5)])
  tab.click("Undo")

  for title in ["1. Wet paws", "3. Just out of reach"][..each(1, 2)] {
    choose_puzzle(tab, title)
    expect tab.is_disabled("Undo") and tab.is_disabled("Redo")
    use_tool(tab, "Cobbles", [(9, 5)])
  }

  tab.click("Back to my village")
  expect views_along(tab, "Redo") == [["At the dairy", "In the stream", "Under this tree"]]
  expect views_along(tab, "Undo") == [
    ["At the dairy", "Under this tree", "Under this tree"],
    ["Under this tree", "Under this tree", "Under this tree"],
    ["On these cobbles", "On these cobbles", "On this lawn"],
  ]
}

test "a shared link opens that village, and replaces one's own only when asked" {
  set_time_limit(120s)
  tab = open_page()
  use_tool(tab, "Dairy", [(5, 8)])
  link = link_in(tab)
  tab.click("Undo")

  tab.visit(link)
  expect name_at(tab, 5, 8) == "At the dairy"
  use_tool(tab, "Tree", [(6, 8)])
  tab.click("Back to my village")
  tab.reload()
  expect name_at(tab, 5, 8) == "On this lawn"

  tab.visit(link)
  tab.click("Make it my village")
  tab.reload()
  expect name_at(tab, 5, 8) == "At the dairy" and tab.is_visible("My village")
}

test "a friend's village that's kept isn't given the morning of the one that it replaced" {
  tab = open_clearing(["A...K", "tk"])
  tab.click("Make it my village")
  expect text_of(tab, ".scoreboard p")
    == "Score: 0 | Points so far | 0 of 2 traced · 0 of 120 paces"
}

type Arrival = by_link | by_keeping | by_coming_back | from_another_tab

test "however a village is reached, he waits at dawn on its own trails, and scores its own morning" {
  set_time_limit(120s)
  rows = ["A...K", "tttk"]
  tab = match each(Arrival.all) {
    :by_link => open_clearing(rows)
    :by_keeping => {
      visitor = open_clearing(rows)
      visitor.click("Skip to breakfast")
      visitor.click("Make it my village")
      visitor
    }
    :by_coming_back => {
      player = open_puzzle("6. The scenic route")
      player.click("Skip to breakfast")
      open_clearing(rows).click("Make it my village")
      player.click("Back to my village")
      player
    }
    :from_another_tab => {
      watcher = open_page()
      watcher.click("Skip to breakfast")
      open_clearing(rows).click("Make it my village")
      watcher
    }
  }

  wait(1s)
  expect text_of(tab, ".time, .legend button") == "Dawn | warm bread | lavender"
  tab.click("Skip to breakfast")
  expect text_of(tab, ".score, .chapters b") == "Score: 29 | +12 | +17"
}

test "a link that has been cut short says so" {
  tab = open_page(address: "/?village=ttggggk")
  wait(1s)
  expect tab.has_text(css(".toast"), "doesn’t have a whole village")
    and tab.is_visible("My village")
}
