// The sentences that tell what happened.
import ./rules/clock
import ./rules/diary { Chapter }
import ./rules/errands { Errand, Outcome, Outing }
import ./rules/puzzles { Refusal }
import ./rules/source { Source }
import ./rules/tile { Tile }
import ./rules/tools { Tool }
import ./rules/trails { Strength }
import ./rules/trot { Trot }
import ./rules/village { Village }
import ./rules/walk { Walk, paces_before_breakfast }

pub table verdict(score: Int) -> Str {
  0         => "Nothing to wag about"
  1..=119   => "Worth a sniff"
  120..=249 => "A decent walk"
  250..=399 => "Tail up, nose down"
  400..=549 => "Worth baying about"
  550..=699 => "Best in show"
  else      => "Beagle heaven"
}

// It's rounded up, so that a scent that's there never reads as 0.
pub fn percent(strength: Strength) -> Int { strength.ceil_div(10) }

pub fn whereabouts(tile: Tile) -> Text {
  match tile {
    :lawn => "On this lawn"
    :cobbles => "On these cobbles"
    :stream => "In the stream"
    :bridge => "On this bridge"
    :tree => "Under this tree"
    :kennel => "At the kennel"
    :door(source) => "At {source.place}"
  }
}

pub fn headline(chapter: Chapter) -> Text {
  scent = chapter.chase.scent
  match chapter.ending {
    :found(_) => "Traced the {scent.smell} to {scent.place}."
    :water => "Lost the {scent.smell} at the water’s edge."
    :faded => "Lost the {scent.smell} where the trail had faded."
    :gave_up => "Gave up on the {scent.smell}, with no way on that he hadn’t tried."
  }
}

pub fn detail(chapter: Chapter) -> Text {
  chase = chapter.chase
  paces = "{chase.paces.with_noun("pace", "paces")}. {chase.carrier.title} had carried it."
  rival = chase.passed_over else return paces
  "{paces} At a fork, it beat the {rival.smell}."
}

pub fn trot_text(trot: Trot) -> Text {
  match trot {
    :got_home(paces) => "Trotted home in {paces.with_noun("pace", "paces")}."
    :called_in => "Breakfast was called on the way home."
    :waited => "He waited to be fetched, with a scent across every way home."
    :no_way => "He couldn’t find a way home."
  }
}

pub fn why_missed(walk: Walk, source: Source) -> Str {
  prints = walk.nose.trails.prints.filter(print => print.scent == source)
  if prints.is_empty() {
    is_carried = errands.is_carried(walk.nose.village, source)
    return if is_carried { "the water washed its scent away" } else { "nobody carried its scent" }
  }

  if prints.all(print => print.strength == 0) { return "its trail had gone by dawn" }
  if walk.diary.chapters.any(chapter => chapter.chase.scent == source) {
    return "he lost its trail"
  }

  if walk.turn is none and walk.paces() == paces_before_breakfast { return "breakfast came first" }
  if walk.diary.scents_taken_up.has(source) { return "a stronger scent led him away" }

  "he never got on to its trail"
}

pub fn hint(tool: Tool, village: Village) -> Text {
  some(:door(shop)) = tool.tile(village) else return tool.hint
  if shop.is_home() { return tool.hint }

  names = village.plans.filter(plan => plan.calls.has(shop)).map(plan => plan.resident.title)
  last = names.last() else return "{tool.hint}, for nobody yet."
  if names.size == 1 { return "{tool.hint}, for {last}." }
  "{tool.hint}, for {names[..names.size - 1].join(", ")} and {last}."
}

pub fn departure(outing: Outing) -> Text {
  (who, time) = (outing.resident, clock.time_text(outing.leaves_at))
  if outing.back_at() is none { return "{who.title} would leave at {time}" }
  "{who.title} leaves at {time}, with {who.smell}"
}

pub fn homecoming(outing: Outing) -> Text {
  tick = outing.back_at() else return "Stays home"
  "Back at {clock.time_text(tick)}"
}

pub fn errand_text(errand: Errand) -> Text { "{errand.place.title}{excuse(errand.outcome)}" }

table excuse(outcome: Outcome) -> Str {
  :done      => ""
  :not_built => " (not here)"
  :no_way    => " (no way through)"
  :no_time   => " (too far)"
}

pub table refusal(reason: Refusal) -> Str {
  :fixed_building => "This puzzle’s buildings stay where they are."
  :over_budget    => "There are no changes left. Undo one to try something else."
}
