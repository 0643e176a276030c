// What's there after a reload or in another tab, and the saves of older pages.
import test_tabs { css, wait }
import ./helpers {
  bring_back, can_bring_back, choose_puzzle, dairy_village, field_with_tree, name_at, open_page,
  play_a_day, shown_in, text_of, use_tool,
}

with test_tabs

test "the village and its best morning are there after a reload" {
  tab = open_page()
  use_tool(tab, "Move", [(3, 8), (0, 8)])
  use_tool(tab, "Clear", [(1, 6)])
  play_a_day(tab)
  expect text_of(tab, ".score") == "Score: 0"
  tab.reload()
  expect name_at(tab, 0, 8) == "At the kennel"
  expect tab.is_visible("Your best morning: 201")
}

test "a saved village that can't be read gives way to the first one" {
  tab = open_page()
  use_tool(tab, "Clear", [(8, 1)])
  tab.store(:local, "progress", each(`{"village": "kk"}`, "[1"))
  tab.reload()
  expect name_at(tab, 8, 1) == "At the bakery"
}

test "progress opens if it has no kept village, or one that can't be read" {
  set_time_limit(120s)
  tab = open_page()
  (village, kept) = (sketch.write(dairy_village), each("", `, "kept": "kk"`))
  tab.store(
    :local,
    "progress",
    "\{\"village\": \"{village}\", \"best_score\": 300, \"solved\": [\"Wet paws\"]{kept}}",
  )
  tab.reload()
  expect shown_in(tab) == dairy_village and not can_bring_back(tab)
  expect tab.is_visible("Your best morning: 300") and tab.is_visible("Puzzles 1/6")
}

test "a save with no errands, or ones that can't be read, has its maps and the usual errands" {
  set_time_limit(120s)
  tab = open_page()
  (village, kept) = (sketch.write(dairy_village), sketch.write(field_with_tree()))
  errands = each("", `, "errands": "B12KxA23x", "kept_errands": "A16x"`)
  tab.store(:local, "progress", "\{\"village\": \"{village}\", \"kept\": \"{kept}\"{errands}}")
  tab.reload()
  expect shown_in(tab) == dairy_village
  expect bring_back(tab) == field_with_tree()
}

test "a change in another tab shows here, and Undo can't erase it" {
  set_time_limit(120s)
  (first, second) = (open_page(), open_page())
  use_tool(first, "Tree", [(5, 8)])
  wait(1s)
  use_tool(second, "Stream", [(6, 8)])
  wait(1s)
  expect name_at(first, 5, 8) == "Under this tree" and name_at(first, 6, 8) == "In the stream"
  expect first.is_disabled("Undo")
}

test "Undo can't erase what another tab built while a puzzle was open here" {
  set_time_limit(120s)
  (first, second) = (open_page(), open_page())
  use_tool(first, "Tree", [(5, 8)])
  choose_puzzle(first, "1. Wet paws")
  wait(1s)
  use_tool(second, "Stream", [(6, 8)])
  wait(1s)
  first.click("Back to my village")
  expect name_at(first, 6, 8) == "In the stream" and first.is_disabled("Undo")
}

test "building goes on when nothing can be saved" {
  tab = open_page()
  tab.set_storage_full(true)
  use_tool(tab, "Tree", [(5, 8)])
  wait(1s)
  expect name_at(tab, 5, 8) == "Under this tree"
  expect tab.has_text(css("body"), "Your changes couldn't be saved")
}
