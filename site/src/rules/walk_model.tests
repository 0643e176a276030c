// A plain model of a morning, from README.md, that each pace and chapter is compared with. It
// shares no code with the rules that it checks, however alike they look.
import ./diary { Chapter, Chase, Ending }
import ./first_village { first_village }
import ./grid { Cell }
import ./helpers {
  at, at_dawn, both_ways, fewest_paces_home, first_village_with, morning_in, way_out,
}
import ./puzzles
import ./source { Source }
import ./trails { Print }
import ./village { Village }
import ./walk { Walk }

data Model {
  village: Village,
  prints_at: List<List<Print>>,
  cell: Cell,
  followed: List<Print> = [],
  story: List<Int> = [],
  beaten: Source? = none,
  diary: List<Chapter> = [],
}

fn Model.leads(self, cell: Cell) -> List<Print> {
  @prints_at[cell].filter(print => {
    is_traced = @diary.any(entry => entry.chase.scent == print.scent and entry.ending is :found(_))
    ends = [print.from, print.cell]
    is_followed = @followed.any(
      other => other.scent == print.scent and ends.has(other.from) and ends.has(other.cell)
    )
    print.strength > 0 and @village.at(print.from) != :stream and not is_traced and not is_followed
  })
}

fn Model.ending(self, scent: Source) -> Ending? {
  if @village.at(@cell) == :door(scent) { return :found(10 + @story.sum()) }
  if @leads(@cell).any(lead => lead.scent == scent) { return none }
  here = @prints_at[@cell].filter(print => print.scent == scent)
  if here.any(print => print.strength > 0 and @village.at(print.from) == :stream) { return :water }
  if scent_count(here) == 0 { :faded } else { :gave_up }
}

fn scent_count(prints: [Print]) -> Int {
  Source.all.count(scent => prints.any(print => print.scent == scent and print.strength > 0))
}

fn Model.follow(edit self, lead: Print) {
  if @story.is_empty() or @followed.last()?.scent != lead.scent { @beaten = none }
  for other in reverse @leads(@cell).sorted_by(print => -print.strength) {
    if other.scent != lead.scent and other.from != lead.from { @beaten = other.scent }
  }

  @story.push(scent_count(@prints_at[@cell]))
  @followed.push(lead)
  @cell = lead.from
  ending = @ending(lead.scent) else return
  if ending != :gave_up or @diary.all(entry => entry.chase.scent != lead.scent) {
    chase = Chase {
      scent: lead.scent,
      carrier: lead.carrier,
      passed_over: @beaten,
      paces: @story.size,
      story: @story.sum(),
    }

    @diary.push(Chapter { chase, cell: @cell, ending })
  }

  @story.clear()
  if ending is :found(_) { @followed.clear() }
}

// Tries every walk of up to three paces, and gives the first steps of the best ones.
fn Model.best_casts(self, is_second_try: Bool) -> List<Cell> {
  var ways: List<List<Cell>> = [[@cell]]
  var steps = List<Cell>(), best = (1, -3)
  for paces in 1..=3 {
    ways = ways.flat_map(way => grid.neighbors(way[paces - 1]).map(cell => way + [cell]))
    ways.retain(way => match @village.at(way[paces]) {
      :lawn | :cobbles | :bridge => true
      :kennel | :door(_) => is_second_try
      :stream | :tree => false
    })

    for way in ways {
      worth = (scent_count(@leads(way[paces])), -paces)
      if worth > best { (best, steps) = (worth, []) }
      if worth == best { steps.push(way[1]) }
    }

    ways.retain(way => @village.at(way[paces]) is not :door(_))
  }

  steps
}

// From where he turned, each pace brings him one nearer his kennel by ways that are clear of
// scents, until he's there or they run out.
fn expect_model_trot(morning: Walk, model: Model) {
  (village, turned_after) = (morning.nose.village, way_out(morning).size - 1)
  path = morning.path[turned_after..]
  scented = List
    .filled_by(grid.cell_count, cell => Cell(cell))
    .filter(cell => not model.leads(cell).is_empty())
  needed = fewest_paces_home(village, path[0], avoided: scented)
  expect path.size - 1 == min(needed else 0, 120 - turned_after)
  for i in 1..path.size {
    expect grid.distance(path[i - 1], path[i]) == 1
    expect village.at(path[i]) is :lawn | :cobbles | :bridge | :kennel and not scented.has(path[i])
  }

  expect fewest_paces_home(village, morning.cell(), avoided: scented)
    == needed.map(paces => paces - (path.size - 1))
  expect (morning.trot() == :waited)
    == (turned_after < 120 and needed is none and fewest_paces_home(village, path[0]) is not none)
}

fn expect_model_morning(village: Village) {
  var walk = at_dawn(village)
  prints = copy walk.nose.trails.prints
  prints_at = List.filled_by(grid.cell_count, cell => prints.filter(print => print.cell == cell))
  var model = Model { village, prints_at, cell: village.kennel }
  for _ in 0..120 {
    walk.advance()
    leads = model.leads(model.cell).sorted_by(lead => -lead.strength)
    if leads.first() is some(lead) {
      model.follow(lead)
    } else if walk.turn is not none {
      expect model.best_casts(false).is_empty() and model.best_casts(true).is_empty()
      break
    } else {
      first_try = model.best_casts(false)
      expect (if first_try.is_empty() { model.best_casts(true) } else { first_try }).has(
        walk.cell()
      )
      model.cell = walk.cell()
    }

    expect walk.cell() == model.cell
  }

  morning = morning_in(village)
  expect way_out(morning) == way_out(walk) and way_out(morning).last() == model.cell
  expect_model_trot(morning, model)
  expect morning.diary.chapters == model.diary
  expect morning.score()
    == model.diary.sum(entry => if entry.ending is :found(points) { points } else { 0 })
}

test "each pace, the diary and the score agree with a plain model" (seed: u32) {
  expect_model_morning(each(both_ways(seed)))
}

test "the model agrees on the first village and on each puzzle" {
  expect_model_morning(first_village)
  expect_model_morning(first_village_with([(at(14, 6), :bridge)]))
  for puzzle in puzzles.all { expect_model_morning(puzzle.start) }
}
