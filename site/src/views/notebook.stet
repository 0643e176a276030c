// The panel beside the map: the score, the diary and the errands.
import widgets/tabs
import ../rules/walk { paces_before_breakfast }
import ../saved
import ../show
import ../venue
import ../words
import ../workshop
import ./diary { Diary }
import ./errand_list { ErrandList }
import ./puzzle_card { PuzzleCard }
import ./whiffs { Whiffs }

table Leaf | title: Str {
  diary    | "Biscuit’s diary"
  errands  | "Errands"
}

live beagle_cell = if show.round.walk is some(walk) and not workshop.is_changed_since_round {
  walk.cell()
} else {
  workshop.village.kennel
}

pub view Notebook() {
  var leaf = Leaf.diary

  <aside class="notebook" aria-label="Notebook">
    if venue.puzzle is some(puzzle) { <PuzzleCard puzzle={puzzle}/> }
    if venue.current is :visit(_) { <VisitCard/> }
    <Score/>
    <tabs.Tabs
      id="leaves"
      class="tabs"
      aria-label="Notebook"
      items={Leaf.all}
      selected={@leaf}
      on.select={@leaf = value}
    >
      view label(each_leaf) { {each_leaf.title} }
    </tabs.Tabs>
    <tabs.Panel id="leaves" class="leaf">
      match @leaf {
        :diary => <Diary/>
        :errands => <ErrandList outings={workshop.outings}/>
      }
    </tabs.Panel>
    if workshop.cursor is some(cell) {
      <Whiffs heading={words.whereabouts(workshop.village.at(cell))} cell={cell}/>
    } else {
      <Whiffs heading="Under his nose" cell={@beagle_cell}/>
    }
  </aside>
}

view VisitCard() {
  <section class="brief">
    <h2>"A friend’s village"</h2>
    <p>"Nothing that you change here is saved, unless you keep it in place of your own."</p>
    <button class="small" on.click={venue.move_in()}>"Make it my village"</button>
  </section>
}

view Score() {
  live score = show.round.walk?.score() else 0
  live traced = show.round.walk?.nose.tally.finds.size else 0
  live sources = show.round.day.village.sources().size
  live paces = show.round.walk?.paces() else 0

  <div class="scoreboard">
    <p class="score"><span class="sr-only">"Score: "</span>"{@score}"</p>
    <p class="verdict" role="status">
      if show.phase == :breakfast { {words.verdict(@score)} } else { "Points so far" }
    </p>
    <p class="progress">
      "{@traced} of {@sources} traced · {@paces} of {paces_before_breakfast} paces"
    </p>
    if venue.current == :own and saved.best_score > 0 {
      <small class="progress">"Your best morning: {saved.best_score}"</small>
    }
  </div>
}
