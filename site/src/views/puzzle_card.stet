// The open puzzle's story, and how it's going.
import ../rules/puzzles { Puzzle }
import ../show
import ../venue
import ../workshop

pub view PuzzleCard(puzzle: Puzzle) {
  live number = 1 + (puzzles.all.find(puzzle) else panic("every puzzle is in the list"))
  live was_tried = show.phase == :breakfast
    and not workshop.is_changed_since_round
    and workshop.village != puzzle.start

  <section class="brief" class.solved={venue.is_solved}>
    <h2>"{@number}. {puzzle.title}"</h2>
    <p>{puzzle.story}</p>
    <footer>
      <b role="status">
        if venue.is_solved {
          "Solved. Good dog!"
        } else if @was_tried {
          "Not quite. Try again."
        } else {
          "{puzzle.changes_left(workshop.village).with_noun("change", "changes")} left"
        }
      </b>
      if not venue.is_solved {
        <button
          class="small"
          disabled={workshop.village == puzzle.start}
          on.click={workshop.rebuild(puzzle.start)}
        >
          "Start over"
        </button>
      } else if puzzles.all.get(@number) is some(next) {
        <button class="small" on.click={venue.open(:puzzle(next))}>"Next puzzle"</button>
      } else {
        <button class="small" on.click={venue.open(:own)}>"Back home"</button>
      }
    </footer>
  </section>
}
