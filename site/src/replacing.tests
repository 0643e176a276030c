// Replacing the player's village, and bringing the last one back.
import random
import test_tabs { BrowserTab, wait }
import ./helpers {
  bring_back, can_bring_back, choose_puzzle, choose_village, dairy_village, field_with_tree,
  link_to, name_at, open_clearing, open_page, play_a_day, set_hour, shown_in, text_of, use_tool,
}
import ./rules/first_village { first_village }
import ./rules/helpers as villages
import ./rules/plan { Plan }
import ./rules/sketch
import ./rules/village { Village }

with test_tabs

fn replace_dairy_and_plant_tree() -> BrowserTab {
  tab = open_page()
  use_tool(tab, "Dairy", [(5, 8)])
  choose_village(tab, "Start from an empty field")
  use_tool(tab, "Tree", [(0, 5)])
  tab
}

test "a village that was replaced can be brought back after a reload" {
  tab = open_page()
  use_tool(tab, "Dairy", [(5, 8)])
  choose_village(tab, "Start from an empty field")
  tab.reload()
  choose_village(tab, "Bring back my last village")
  expect name_at(tab, 5, 8) == "At the dairy"
}

test "an empty field has a morning too, and Undo brings the village back" {
  tab = open_page()
  choose_village(tab, "Start from an empty field")
  play_a_day(tab)
  expect text_of(tab, ".verdict") == "Nothing to wag about"
  tab.click("Errands")
  expect tab.is_visible("Nobody lives here yet. Build a home.")
  tab.click("Undo")
  expect name_at(tab, 8, 1) == "At the bakery"
}

test "an empty field and the first village aren't kept, and leave the kept village in place" {
  set_time_limit(120s)
  tab = open_page()
  expect not can_bring_back(tab)
  use_tool(tab, "Dairy", [(5, 8)])
  choose_village(tab, "Start from an empty field")
  choose_village(tab, "Start from the first village")
  tab.reload()
  expect bring_back(tab) == dairy_village
  expect not can_bring_back(tab)
}

test "bringing a village back keeps the one that it replaces" {
  set_time_limit(120s)
  tab = replace_dairy_and_plant_tree()
  expect bring_back(tab) == dairy_village
  tab.reload()
  expect bring_back(tab) == field_with_tree()
  expect bring_back(tab) == dairy_village
}

test "Undo takes back what a replacement did to the kept village" {
  set_time_limit(120s)
  tab = replace_dairy_and_plant_tree()
  choose_village(tab, "Bring back my last village")
  tab.click("Undo")
  tab.reload()
  expect shown_in(tab) == field_with_tree()
  expect bring_back(tab) == dairy_village
}

test "a village that's replaced in one tab can be brought back in another" {
  set_time_limit(120s)
  first = open_page()
  use_tool(first, "Dairy", [(5, 8)])
  open_clearing(["A..K", ".k"]).click("Make it my village")
  wait(1s)
  use_tool(first, "Tree", [(0, 1)])
  expect name_at(first, 0, 1) == "Under this tree"
  expect bring_back(first) == dairy_village
}

// The second tab leaves the village as it found it, so only the kept one has changed.
test "Undo can't erase a village that another tab kept while a puzzle was open here" {
  set_time_limit(120s)
  first = open_page()
  use_tool(first, "Dairy", [(5, 8)])
  choose_puzzle(first, "1. Wet paws")
  second = open_page()
  choose_village(second, "Start from an empty field")
  use_tool(second, "Tree", [(0, 5)])
  choose_village(second, "Bring back my last village")
  wait(1s)
  first.click("Back to my village")
  expect first.is_disabled("Undo")
  expect bring_back(first) == field_with_tree()
}

test "a replacement that can't be saved doesn't lose the village" {
  set_time_limit(120s)
  tab = open_page()
  use_tool(tab, "Dairy", [(5, 8)])
  tab.set_storage_full(true)
  choose_village(tab, "Start from an empty field")
  expect can_bring_back(tab)
  tab.set_storage_full(false)
  use_tool(tab, "Tree", [(0, 5)])
  tab.reload()
  expect bring_back(tab) == dairy_village
}

test "a friend's errands are saved with their village, and kept and brought back with it" {
  set_time_limit(120s)
  friends = villages.replanned(first_village, 1)
  tab = open_page(address: link_to(friends))
  tab.click("Make it my village")
  tab.reload()
  expect friends != first_village and shown_in(tab) == friends
  choose_village(tab, "Start from the first village")
  tab.reload()
  expect shown_in(tab) == first_village
  expect bring_back(tab) == friends
}

data Version { mine: Village, kept: Village? }

// The rules for a replaced village, as README.md gives them. `at` is the version that's open.
data Model { versions: List<Version>, at: Int = 0 }

fn Model.now(self) -> Version { @versions[@at] }

fn Model.add(edit self, version: Version) {
  if version.mine == @now().mine { return }
  @versions.truncate(@at + 1)
  @versions.push(version)
  @at += 1
}

fn Model.replace(edit self, mine: Village) {
  replaced = @now().mine
  is_bare = sketch.write(replaced).replace(".", "") == "k"
  @add(Version {
    mine,
    kept: if is_bare or replaced == first_village { @now().kept } else { replaced },
  })
}

fn Model.forget_steps(edit self) { self = Model { versions: [@now()] } }

type Step =
  | plant
  | replan
  | empty
  | first
  | friends
  | bring_back
  | undo
  | redo
  | reload
  | puzzle
  | other_tab

fn take_step(step: Step, edit tabs: List<BrowserTab>, edit model: Model, column: Int) {
  (tab, now) = (tabs[0], model.now())
  match step {
    :plant => {
      use_tool(tab, "Tree", [(column, 5)])
      var mine = copy now.mine
      mine.put(villages.at(column, 5), :tree)
      model.add(Version { mine, kept: now.kept })
    }
    :replan => if now.mine.sources().has(:ada) {
      set_hour(tab, :ada, 9 + column)
      var mine = copy now.mine
      mine.set_plan(Plan { resident: :ada, hour: 9 + column, calls: [:bakery, :fish_stall] })
      model.add(Version { mine, kept: now.kept })
    }
    :empty => {
      choose_village(tab, "Start from an empty field")
      model.replace(Village(now.mine.kennel))
    }
    :first => {
      choose_village(tab, "Start from the first village")
      model.replace(first_village)
    }
    :friends => {
      friends = villages.clearing(["A..K", "tk", "", "", "", "...."])
      tab.visit(link_to(friends))
      tab.click("Make it my village")
      model.forget_steps()
      model.replace(friends)
    }
    :bring_back => if now.kept is some(kept) and kept != now.mine {
      choose_village(tab, "Bring back my last village")
      model.replace(kept)
    }
    :undo => if model.at > 0 {
      tab.click("Undo")
      model.at -= 1
    }
    :redo => if model.at + 1 < model.versions.size {
      tab.click("Redo")
      model.at += 1
    }
    :reload => {
      tab.reload()
      model.forget_steps()
    }
    :puzzle => {
      choose_puzzle(tab, "1. Wet paws")
      use_tool(tab, "Cobbles", [(column, 5)])
      tab.click("Start over")
      tab.click("Back to my village")
    }
    :other_tab => {
      tab.hide()
      tabs.reverse()
      tabs[0].show()
      wait(1s)
      model.forget_steps()
    }
  }
}

// A session takes every kind of step, in a drawn order, and the commonest ones several times.
test "however villages replace each other, the last one that was worth keeping can be brought back" {
  set_time_limit(180s)
  var dice = random.new(each(0..4))
  var steps: List<Step> = Step.all
    + [Step.plant, :replan, :empty, :bring_back, :undo, :redo].flat_map(step => [step, step])
  dice.shuffle(edit steps)

  var tabs: List<BrowserTab> = [open_page(), open_page()]
  tabs[1].hide()
  var model = Model { versions: [Version { mine: first_village, kept: none }] }
  for step in steps {
    take_step(step, edit tabs, edit model, dice.below(4))
    now = model.now()
    expect shown_in(tabs[0]) == now.mine
    expect can_bring_back(tabs[0]) == (now.kept is some(kept) and kept != now.mine)
  }

  tabs[0].reload()
  if model.now().kept is some(kept) and kept != model.now().mine {
    expect bring_back(tabs[0]) == kept
  }
}
