// The village that's being built, and the stroke that's changing it.
import extra/undo
import widgets/toasts
import ./rules/errands
import ./saved
import ./rules/grid { Cell }
import ./rules/tools { Stroke, Tool }
import ./rules/village { Village }
import ./show

var built = saved.village
var history = undo.History<Village>.new()

pub var tool = Tool.move
pub var cursor: Cell? = none

var stroke: Stroke? = none

// A building that's clicked, and not dragged, stays in hand until the next click.
pub var is_in_hand = false

pub live village: Village = @stroke?.after else @built
pub live outings = errands.plan_outings(@village)
pub live is_changed_since_round = @village != show.round.day.village
pub live can_undo = @history.can_undo()
pub live can_redo = @history.can_redo()

pub fn choose(chosen: Tool) {
  cancel_stroke()
  @tool = chosen
}

pub fn press(cell: Cell) {
  if @stroke is not none { return point_at(cell) }

  @cursor = cell
  if @tool.work_at(@built, cell) is some(work) {
    propose(Stroke(@built, work, cell))
  } else if @tool == :home {
    toasts.show("All six neighbors have moved in.")
  }
}

pub fn point_at(target: Cell?) {
  was_off_map = @cursor is none
  @cursor = target
  (some(goal), some(current)) = (target, @stroke) else return
  if goal == current.cell { return }

  var longer = copy current
  way: List<Cell> = if was_off_map { [goal] } else { current.way_to(goal) }
  for cell in way {
    longer.reach(cell)
    propose(longer)
  }
}

fn propose(proposed: Stroke) {
  // Nobody can walk through a village that's being dug up, so the round is played out first.
  if proposed.after != @built { show.finish() }
  @stroke = proposed
}

pub fn release() {
  ended = @stroke else return
  was_only_clicked = ended.work == :carry(@built.at(ended.cell)) and not ended.has_moved
  if was_only_clicked and not @is_in_hand { @is_in_hand = true } else { rebuild(ended.after) }
}

pub fn cancel_stroke() { (@stroke, @is_in_hand) = (none, false) }

pub fn rebuild(changed: Village) {
  change(() => @history.change(edit @built, it => it = changed))
}

pub fn step_back() { change(() => @history.undo(edit @built)) }

pub fn step_forward() { change(() => @history.redo(edit @built)) }

fn change(make_change: fn()) {
  cancel_stroke()
  before = copy @built
  make_change()
  if @built == before { return }

  show.dig_up(@built.differences(before))
  saved.keep_village(@built)
}

task follow_other_tabs {
  restart on saved.village

  if saved.village == @built { return }
  rebuild(saved.village)
  @history.clear()
}

task keep_result {
  run while show.phase == :breakfast

  if show.round.walk is some(walk) { saved.keep_score(walk.score()) }
}

pub fn start_day() {
  cancel_stroke()
  show.start_day(@built)
}
