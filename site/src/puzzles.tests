// Playing a puzzle: its card, its budget, and the clicks and drags that it refuses.
import random
import test_tabs { becomes_true, css }
import ./helpers {
  choose_puzzle, name_at, open_puzzle, pause_after, play_a_day, press_along, shown_in, text_of,
  use_tool,
}
import ./rules/first_village { first_village }
import ./rules/helpers as villages
import ./rules/puzzles
import ./rules/tile { Tile }

with test_tabs

test "a wrong answer can be tried again, and a right one is remembered" {
  set_time_limit(120s)
  tab = open_puzzle("1. Wet paws")
  use_tool(tab, "Cobbles", [(8, 10)])
  play_a_day(tab)
  expect text_of(tab, ".brief b") == "Not quite. Try again."
  tab.click("Start over")
  use_tool(tab, "Cobbles", [(9, 5)])
  play_a_day(tab)
  expect text_of(tab, ".brief b") == "Solved. Good dog!"
  tab.click("Next puzzle")
  expect text_of(tab, ".brief h2, .brief b") == "2. Cold stone | 2 changes left"
  tab.reload()
  expect text_of(tab, "#puzzles") == "Puzzles 1/6"
}

test "the last puzzle leads back home, and its mornings aren't the player's best" {
  set_time_limit(120s)
  tab = open_puzzle("6. The scenic route")
  tab.click("Skip to breakfast")
  expect text_of(tab, ".score, .verdict") == "Score: 436 | Worth baying about"
  for cell in [(2, 2), (14, 5)] { use_tool(tab, "Tree", [cell]) }
  play_a_day(tab)
  expect text_of(tab, ".brief b, .scoreboard > *")
    == "Solved. Good dog! | Score: 626 | Best in show | 10 of 10 traced · 94 of 120 paces"
  tab.click("Back home")
  expect text_of(tab, "#puzzles, .time") == "Puzzles 1/6 | Dawn"
  expect text_of(tab, ".scoreboard > *")
    == "Score: 0 | Points so far | 0 of 7 traced · 0 of 120 paces"
  expect name_at(tab, 2, 2) == "On this lawn" and shown_in(tab) == first_village
}

test "the card stops saying Solved when the answer is undone" {
  set_time_limit(120s)
  tab = open_puzzle("1. Wet paws")
  use_tool(tab, "Cobbles", [(9, 5)])
  play_a_day(tab)
  expect text_of(tab, ".brief footer > *") == "Solved. Good dog! | Next puzzle"
  tab.click("Undo")
  expect text_of(tab, ".brief footer > *") == "1 change left | Start over"
  expect tab.is_disabled("Start over") and text_of(tab, "#puzzles") == "Puzzles 1/6"
  tab.click("Redo")
  expect text_of(tab, ".brief footer > *") == "Solved. Good dog! | Next puzzle"
}

test "a puzzle that's left during the trot home isn't solved" {
  set_time_limit(120s)
  tab = open_puzzle("1. Wet paws")
  use_tool(tab, "Cobbles", [(9, 5)])
  tab.click("Start a new day")
  tab.click("Skip to dawn")
  pause_after(tab, 25)
  expect text_of(tab, "p.progress") == "3 of 3 traced · 25 of 120 paces"
  tab.click("Back to my village")
  expect text_of(tab, "#puzzles") == "Puzzles 0/6"
}

test "Undo takes back starting over, but not choosing the open puzzle again" {
  set_time_limit(120s)
  tab = open_puzzle("1. Wet paws")
  use_tool(tab, "Cobbles", [(9, 5)])
  for button in ["Start over", "Undo"] { tab.click(button) }
  expect name_at(tab, 9, 5) == "On this bridge"
  choose_puzzle(tab, "1. Wet paws")
  expect name_at(tab, 9, 5) == "In the stream" and tab.is_disabled("Undo")
}

type Departure = by_undoing | by_building | by_painting_over | in_mid_stroke | before_breakfast

test "however the map leaves the village that solved a puzzle, the card counts changes until it's back" {
  set_time_limit(120s)
  departure = each(Departure.all)
  tab = open_puzzle("6. The scenic route")
  for cell in [(2, 2), (14, 5)] { use_tool(tab, "Tree", [cell]) }
  if departure == :before_breakfast { tab.click("Start a new day") } else { play_a_day(tab) }

  match departure {
    :by_undoing | :before_breakfast => tab.click("Undo")
    :by_building => use_tool(tab, "Stream", [(0, 3)])
    :by_painting_over => use_tool(tab, "Lawn", [(2, 2)])
    :in_mid_stroke => press_along(tab, [(0, 3)])
  }

  left = if departure is :by_building | :in_mid_stroke { 0 } else { 2 }
  expect text_of(tab, ".brief footer > *") == "{left} changes left | Start over"
  expect tab.count(css(".brief.solved")) == 0 and text_of(tab, "#puzzles") == "Puzzles 1/6"

  tab.press(if departure is :by_undoing | :before_breakfast { "ctrl+shift+z" } else { "ctrl+z" })
  expect text_of(tab, ".brief.solved footer > *") == "Solved. Good dog! | Back home"
}

test "a stroke stops where the budget runs out" {
  tab = open_puzzle("3. Just out of reach")
  expect tab.is_disabled("Stream") and tab.is_disabled("Move")
  use_tool(tab, "Cobbles", [(2, 4), (9, 4), (11, 4)])
  expect name_at(tab, 5, 4) == "On these cobbles" and name_at(tab, 6, 4) == "On this lawn"
  expect text_of(tab, ".brief b") == "0 changes left" and tab.count(css(".toast")) == 1
}

test "a drag skips the cells that are refused, and goes on from there" {
  set_time_limit(120s)
  tab = open_puzzle("6. The scenic route")
  for x in 3..=5 { use_tool(tab, "Tree", [(x, 2)]) }
  (cobbles, tree) = ("On these cobbles", "Under this tree")
  use_tool(tab, "Cobbles", [(3, 2), (3, 3), (4, 3), (5, 3)])
  expect [3, 4, 5].map(x => name_at(tab, x, 2)) == [cobbles, tree, tree]
  tab.click("Undo")
  use_tool(tab, "Cobbles", [(3, 2), (3, 3), (4, 3), (5, 3), (5, 2)])
  expect [3, 4, 5].map(x => name_at(tab, x, 2)) == [cobbles, tree, cobbles]

  // The cell that it begins on may be refused too.
  tab.click("Undo")
  use_tool(tab, "Cobbles", [(4, 1), (4, 2)])
  expect [1, 2].map(y => name_at(tab, 4, y)) == ["On this lawn", cobbles]
}

const paints: List<(Text, Tile)> = [("Tree", :tree), ("Cobbles", :cobbles), ("Lawn", :lawn)]

// The drags wander over twelve cells, with Ada's home among them, so most meet a refusal. Each move
// keeps to a row or a column, and may jump over cells as a fast pointer does.
test "in a puzzle, a drag changes just the cells that it crosses and that the budget allows" {
  set_time_limit(180s)
  var dice = random.new(each(0..3))
  tab = open_puzzle("6. The scenic route")
  start = puzzles.all[5].start
  var model = copy start
  for _ in 0..10 {
    (tool, tile) = paints[dice.below(paints.size)]
    var x = 2 + dice.below(4), y = 1 + dice.below(3)
    var stops = [(x, y)].list(), crossed = [villages.at(x, y)].list()
    for _ in 0..4 {
      goal = if dice.below(2) == 0 { (2 + dice.below(4), y) } else { (x, 1 + dice.below(3)) }
      stops.push(goal)
      while (x, y) != goal {
        (x, y) = (x + (goal.0 - x).clamp(-1, 1), y + (goal.1 - y).clamp(-1, 1))
        crossed.push(villages.at(x, y))
      }
    }

    for cell in crossed {
      var changed = copy model
      changed.put(cell, tile)
      if changed.differences(start).size <= 3 { model = changed }
    }

    use_tool(tab, tool, stops)
    expect shown_in(tab)?.differences(model) == some([])
  }
}

test "a puzzle's own buildings stay put, but the new home can be moved" {
  tab = open_puzzle("4. A new neighbor")
  use_tool(tab, "Home", [(1, 3), (1, 6)])
  use_tool(tab, "Home", [(3, 7)])
  use_tool(tab, "Home", [(3, 7), (8, 2)])
  expect name_at(tab, 1, 3) == "At Ada’s door" and name_at(tab, 8, 2) == "At Bram’s door"
}

test "each refusal says why, and a drag that's refused all along is no step of Undo" {
  set_time_limit(120s)
  fixed = "This puzzle’s buildings stay where they are."
  tab = open_puzzle("4. A new neighbor")
  use_tool(tab, "Home", [(1, 3), (1, 6)])
  expect tab.is_visible(fixed) and name_at(tab, 1, 3) == "At Ada’s door"
  expect becomes_true(10s, () => not tab.is_visible(fixed))

  use_tool(tab, "Home", [(12, 3)])
  expect name_at(tab, 12, 3) == "At Bram’s door"
  use_tool(tab, "Home", [(5, 8), (6, 8)])
  expect tab.is_visible("There are no changes left. Undo one to try something else.")
  expect name_at(tab, 5, 8) == "On this lawn" and name_at(tab, 6, 8) == "On this lawn"

  tab.click("Undo")
  expect name_at(tab, 12, 3) == "On this lawn"
  expect text_of(tab, ".brief b") == "1 change left" and tab.is_disabled("Undo")
}

test "a new home that was put on a tree can be moved, and the tree comes back" {
  set_time_limit(120s)
  tab = open_puzzle("4. A new neighbor")
  use_tool(tab, "Home", [(7, 2)])
  use_tool(tab, "Home", [(7, 2), (9, 3)])
  expect tab.count(css(".toast")) == 0 and text_of(tab, ".brief b") == "0 changes left"
  expect name_at(tab, 9, 3) == "At Bram’s door" and name_at(tab, 7, 2) == "Under this tree"
  tab.click("Undo")
  expect name_at(tab, 7, 2) == "At Bram’s door" and name_at(tab, 9, 3) == "On this lawn"
}
