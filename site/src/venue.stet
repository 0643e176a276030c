// Which village is open, and what's saved of the play there.
import ./rules/puzzles { Puzzle }
import ./saved
import ./show
import ./workshop

pub type Venue = own | puzzle(Puzzle)

pub var current = Venue.own

pub live puzzle: Puzzle? = if @current is :puzzle(open_puzzle) { open_puzzle } else { none }

pub live is_solved =
  @puzzle is some(puzzle) and show.round.walk is some(walk) and puzzle.is_solved_by(walk)

pub fn open(venue: Venue) {
  @current = venue
  match venue {
    :own => workshop.load(saved.village, :move)
    :puzzle(chosen) => workshop.load(chosen.start, chosen.tools[0])
  }
}

task follow_other_tabs {
  run while @current == :own
  restart on saved.village

  if saved.village != workshop.built { workshop.load(saved.village, workshop.tool) }
}

task keep_result {
  run while show.phase == :breakfast

  if @current == :own and show.round.walk is some(walk) { saved.keep_score(walk.score()) }
  if @is_solved and @puzzle is some(puzzle) { saved.keep_solved(puzzle.title) }
}
