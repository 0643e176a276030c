import random
import test_tabs
import ./helpers { open_puzzle, shown_in, use_tool }
import ./rules/helpers as villages
import ./rules/puzzles
import ./rules/tile { Tile }

with test_tabs

const paints: List<(Text, Tile)> = [("Tree", :tree), ("Cobbles", :cobbles), ("Lawn", :lawn)]

// The drags wander over twelve cells, with Ada's home among them, so most meet a refusal. Each move
// keeps to a row or a column, and may jump over cells as a fast pointer does.
test "in a puzzle, a drag changes just the cells that it crosses and that the budget allows" {
  set_time_limit(180s)
  var dice = random.new(each(0..3))
  tab = open_puzzle("6. The scenic route")
  start = puzzles.all[5].start
  var model = copy start
  for _ in 0..10 {
    (tool, tile) = paints[dice.below(paints.size)]
    var x = 2 + dice.below(4), y = 1 + dice.below(3)
    var stops = [(x, y)].list(), crossed = [villages.at(x, y)].list()
    for _ in 0..4 {
      goal = if dice.below(2) == 0 { (2 + dice.below(4), y) } else { (x, 1 + dice.below(3)) }
      stops.push(goal)
      while (x, y) != goal {
        (x, y) = (x + (goal.0 - x).clamp(-1, 1), y + (goal.1 - y).clamp(-1, 1))
        crossed.push(villages.at(x, y))
      }
    }

    for cell in crossed {
      var changed = copy model
      changed.put(cell, tile)
      if changed.differences(start).size <= 3 { model = changed }
    }

    use_tool(tab, tool, stops)
    expect shown_in(tab)?.differences(model) == some([])
  }
}
