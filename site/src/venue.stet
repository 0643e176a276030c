// Which village is open, and what's saved of the play there.
import router
import widgets/toasts
import ./rules/holding { Holding }
import ./rules/puzzles { Puzzle }
import ./rules/sketch
import ./rules/village { Village }
import ./saved
import ./show
import ./workshop

pub type Venue = own | puzzle(Puzzle) | visit(Village)

pub var current = Venue.own

pub live puzzle: Puzzle? = if @current is :puzzle(open_puzzle) { open_puzzle } else { none }

// The menu remembers a morning that solved the puzzle, even if the village has changed since.
live was_solved =
  @puzzle is some(puzzle) and show.round.walk is some(walk) and puzzle.is_solved_by(walk)

pub live is_solved = @was_solved and not workshop.is_changed_since_round

pub fn open(venue: Venue) {
  if @current == :own { workshop.put_own_aside() }
  @current = venue
  match venue {
    :own => workshop.load_own()
    :puzzle(chosen) => workshop.load(Holding { village: chosen.start }, chosen.tools[0])
    :visit(village) => workshop.load(Holding { village }, :move)
  }

  if venue is not :visit(_) and router.query("village") is not none { router.replace("?") }
}

// Makes the open village the player's own, as a change that Undo can take back.
pub fn move_in() {
  visited = copy workshop.built
  open(:own)
  workshop.replace_with(visited)
  show.wait_at_dawn(visited)
}

task open_link {
  text = router.query("village") else return
  if sketch.parse_link(text) is some(village) {
    open(:visit(village))
  } else {
    toasts.show("That link doesn’t have a whole village in it, so here’s your own.", kind: :warning)
  }
}

task follow_other_tabs {
  run while @current == :own
  restart on saved.holding

  if saved.holding != workshop.holding { workshop.load(saved.holding, workshop.tool) }
}

task keep_result {
  run while show.phase == :breakfast

  if @current == :own and show.round.walk is some(walk) { saved.keep_score(walk.score()) }
  if @was_solved and @puzzle is some(puzzle) { saved.keep_solved(puzzle.title) }
}
