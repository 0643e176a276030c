// The village that's being built, and the stroke that's changing it.
import extra/undo
import widgets/toasts
import ./rules/errands
import ./rules/grid { Cell }
import ./rules/holding { Holding }
import ./rules/plan { Plan }
import ./rules/puzzles { Refusal }
import ./rules/tools { Stroke, Tool }
import ./rules/village { Village }
import ./saved
import ./show
import ./venue
import ./words

// Each step of Undo has the kept village too. A puzzle or a friend's village has none.
pub var holding = saved.holding
var history = undo.History<Holding>.new()

// The player's own village and its steps wait here while another village is open.
data Draft { holding: Holding, history: undo.History<Holding> }
var put_aside: Draft? = none

pub var tool = Tool.move
pub var cursor: Cell? = none

var stroke: Stroke? = none

// A building that's clicked, and not dragged, stays in hand until the next click.
pub var is_in_hand = false

// `built` is the village as the last change left it, which is what's saved, shared and played.
// `village` is the one on show, which also has any stroke that isn't finished.
pub live built = @holding.village
pub live village: Village = @stroke?.after else @built

pub live outings = errands.plan_outings(@village)
pub live is_changed_since_round = @village != show.round.day.village
pub live tools_on_offer = Tool.all.filter(offered => venue.puzzle?.tools.has(offered) else true)
pub live can_plan = venue.puzzle is none
pub live can_undo = @history.can_undo()
pub live can_redo = @history.can_redo()

pub fn load(loaded: Holding, first_tool: Tool) {
  choose(first_tool)
  @holding = loaded
  @history.clear()
  show.wait_at_dawn(loaded.village)
}

pub fn put_own_aside() { @put_aside = Draft { holding: @holding, history: @history } }

// If another tab has changed either village meanwhile, the old steps would erase its work.
pub fn load_own() {
  load(saved.holding, :move)
  if @put_aside.take() is some(draft) and draft.holding == @holding { @history = draft.history }
}

pub fn choose(chosen: Tool) {
  cancel_stroke()
  @tool = chosen
}

pub fn press(cell: Cell) {
  if @stroke is not none { return point_at(cell) }

  @cursor = cell
  work = @tool.work_at(@built, cell) else {
    if @tool == :home { complain("All six neighbors have moved in.") }
    return
  }

  if work is :carry(_) and venue.puzzle?.start.at(cell).is_building() == true {
    complain(words.refusal(:fixed_building))
  } else {
    @stroke = Stroke(@built, work, cell, puzzle_start: venue.puzzle?.start)
    extend_stroke(cell)
  }
}

pub fn point_at(target: Cell?) {
  was_off_map = @cursor is none
  @cursor = target
  (some(goal), some(current)) = (target, @stroke) else return
  if goal == current.cell { return }

  way: List<Cell> = if was_off_map { [goal] } else { current.way_to(goal) }
  for cell in way { extend_stroke(cell) }
}

// If a puzzle refuses what the stroke would do to this cell, the cell is skipped, and the stroke
// goes on from there.
fn extend_stroke(cell: Cell) {
  edit current = @stroke else return
  var longer = copy current
  longer.reach(cell)
  if venue.puzzle?.refusal(longer.after) is some(refusal) {
    complain(words.refusal(refusal))
    current.skip(cell)
  } else {
    current = longer
  }

  // Nobody can walk through a village that's being dug up, so the round is played out first.
  if current.after != @built { show.finish() }
}

// A drag can be refused at every cell, and once is enough to say so.
action complain(complaint: Text) {
  skip if running

  toasts.show(complaint, duration: 4s)
  await sleep(4s)
}

pub fn release() {
  ended = @stroke else return
  was_only_clicked = ended.work == :carry(@built.at(ended.cell)) and not ended.has_moved
  if was_only_clicked and not @is_in_hand { @is_in_hand = true } else { rebuild(ended.after) }
}

pub fn cancel_stroke() { (@stroke, @is_in_hand) = (none, false) }

pub fn rebuild(changed: Village) {
  change(() => @history.change(edit @holding, it => it.village = changed))
}

pub fn replan(plan: Plan) {
  if not @can_plan or @built.plans.has(plan) { return }
  change(() => @history.change(edit @holding, it => it.village.set_plan(plan)))
}

pub fn replace_with(other: Village) {
  change(() => @history.change(edit @holding, it => it.replace(other)))
}

// In the middle of a stroke, that stroke is what's taken back.
pub fn step_back() {
  if @stroke is not none { cancel_stroke() } else { change(() => @history.undo(edit @holding)) }
}

pub fn step_forward() { change(() => @history.redo(edit @holding)) }

fn change(make_change: fn()) {
  cancel_stroke()
  before = copy @built
  make_change()
  if @built == before { return }

  show.dig_up(@built.differences(before))
  if venue.current == :own { saved.keep_holding(@holding) }
}

pub fn start_day() {
  cancel_stroke()
  @cursor = none
  show.start_day(@built)
}
