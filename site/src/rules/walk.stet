// The beagle's morning, a pace at a time.
import ./diary { Diary }
import ./grid { Cell }
import ./nose { Nose, Stretch }
import ./source { Source }
import ./tally { Find }
import ./trails { Print, Trails }
import ./trot { Trot, Turn }
import ./village { Village }

// The claims write 120 here and in trot.stet, and 10 for a source's points. With the constants in
// their place, a wrong number would change the claims along with the code, and they'd still hold.
pub const paces_before_breakfast = 120

// `path` runs from the kennel to the cell where he stands, so a pace is one more cell on it.
pub type Walk {
  pub readonly nose: Nose,
  pub readonly path: List<Cell>,
  pub readonly diary: Diary = Diary(),
  pub readonly turn: Turn? = none,
  pub readonly is_over: Bool = false,
}
  // He's never late for breakfast, and he never gets his paws wet.
  claim 0 <= @paces() <= 120
  claim @nose.village.at(@cell()) != :stream
  // No way is closed to him as already followed unless he has walked it.
  claim every stretch in @nose.followed { goes_along(@path, stretch) }
  // No source scores unless he has been at its door.
  claim every find in @nose.tally.finds {
    any cell in @path { @nose.village.at(cell) == :door(find.source) }
  }
  // Once he has turned, he keeps to a shortest clear way home, and only breakfast stops him short.
  claim if @turn is some(turn) { turn.has_best_way(@nose) }
  claim if @turn is some(turn) { turn.is_kept_to(@cell(), @paces(), @is_over) }
  claim if @turn is not none {
    every print in @nose.trails.prints { not @nose.could_follow(@cell(), print) }
  }
  claim if @is_over { @turn is not none or @paces() == 120 }
  claim every pub method { @carries_on_from(old self) }
  claim every pub method {
    if (old self).diary_adds_up() { @diary_adds_up() }
  }

pub spec fn Walk.diary_adds_up(self) -> Bool {
  @diary.chapters.sum(chapter => chapter.points()) == @nose.tally.finds.sum(find => 10 + find.story)
}

// It's the same morning: the trails are as they were, and he has forgotten none of his finds.
pub spec fn Walk.carries_on_from(self, earlier: Walk) -> Bool {
  @nose.village == earlier.nose.village
    and @nose.trails == earlier.nose.trails
    and (@is_over or not earlier.is_over)
    and (earlier.turn is none or @turn == earlier.turn)
    and @nose.tally.finds.size >= earlier.nose.tally.finds.size
    and every i, find in earlier.nose.tally.finds { @nose.tally.finds[i] == find }
}

spec fn goes_along(path: [Cell], stretch: Stretch) -> Bool {
  any i in 1..path.size {
    min(path[i - 1], path[i]) == stretch.low and max(path[i - 1], path[i]) == stretch.high
  }
}

pub fn Walk.new(village: Village, trails: Trails) -> Walk {
  claim result.nose.village == village and result.nose.trails == trails
  claim result.score() == 0 and result.diary.chapters.is_empty()
  claim result.nose.tally.finds.is_empty() and result.nose.followed.is_empty()
  claim result.cell() == village.kennel and result.paces() == 0 and not result.is_over

  Walk { nose: Nose(village, trails), path: [village.kennel] }
}

pub fn Walk.paces(self) -> Int { @path.size - 1 }

pub fn Walk.cell(self) -> Cell { @path[@paces()] }

pub fn Walk.paces_homeward(self) -> Int { @paces() - (@turn?.paces else @paces()) }

pub fn Walk.score(self) -> Int {
  claim result == @nose.tally.finds.sum(find => 10 + find.story)

  @nose.tally.score()
}

pub fn Walk.has_traced(self, source: Source) -> Bool { @nose.tally.has(source) }

pub fn Walk.missed(self) -> List<Source> {
  @nose.village.sources().filter(source => not @has_traced(source))
}

// What came of his turning for home. There's nothing to tell until breakfast, or if he never left.
pub fn Walk.trot(self) -> Trot? {
  claim (result is none) == (not @is_over or @turn is none or @paces() == 0)
  claim if result is some(told) and @turn is some(turn) {
    turn.bears_out(told, @nose, @cell(), @paces())
  }

  if not @is_over or @paces() == 0 { return none }
  @turn?.outcome(@paces(), @cell() == @nose.village.kennel)
}

// The cell where he gave up with a source still to find, once he has left it.
pub fn Walk.clue(self) -> Cell? {
  if @paces_homeward() == 0 or @missed().is_empty() { return none }
  @turn?.cell
}

// Whether he has gone one pace back along this print, and has closed its stretch and no other. If
// that brought him to its source, no way is closed to him any more.
spec fn Walk.has_just_followed(self, print: Print, before: Walk) -> Bool {
  is_found = @nose.village.at(@cell()) == :door(print.scent)
  @path == before.path + [print.from] and @is_over == before.is_over and every stretch: Stretch {
    is_walked = before.nose.followed.has(stretch) or stretch == nose.stretch_of(print)
    @nose.followed.has(stretch) == (is_walked and not is_found)
  }
}

// After a pace along this scent, the tally gains its source if he's at the door, and nothing else.
spec fn Walk.has_kept_tally(self, scent: Source, before: Walk) -> Bool {
  if @nose.village.at(@cell()) != :door(scent) { return @nose.tally == before.nose.tally }

  @nose.tally.finds.last() is some(find)
    and find.source == scent
    and @nose.tally.finds == before.nose.tally.finds + [find]
}

pub fn Walk.advance(edit self) {
  spec before = old self
  spec leads =
    before.nose.trails.prints.filter(print => before.nose.could_follow(before.cell(), print))
  spec has_lead = before.paces() < 120 and not leads.is_empty()

  // From dawn to breakfast, at a fork he follows the strongest scent that he hasn't yet traced to
  // its source. That source scores if he gets there, and the diary tells what came of it.
  claim if has_lead {
    before.nose.strongest_lead(before.cell()) is some(taken)
      and leads.has(taken)
      and (every other in leads { other.strength <= taken.strength })
      and @has_just_followed(taken, before)
      and @has_kept_tally(taken.scent, before)
      and @diary.is_kept_up(before.diary, @nose, @cell(), taken.scent)
  }

  // Casting about and trotting home score no door, close no stretch, and write nothing in the
  // diary.
  claim has_lead or (identical(@nose, before.nose) and identical(@diary, before.diary))

  // He turns for home just when he has paces left, and nothing to follow or to cast about for.
  claim if before.turn is none {
    is_at_a_loss = not has_lead and before.nose.cast_about(before.cell()) is none
    if before.paces() < 120 and is_at_a_loss {
      @turn is some(turn) and (turn.cell, turn.paces) == (before.cell(), before.paces())
    } else {
      @turn is none
    }
  }

  // Every move counts as a pace, and if he takes none, the morning is over.
  claim @path == before.path + [@cell()] or (@is_over and @path == before.path)

  if @paces() >= paces_before_breakfast {
    @is_over = true
  } else if @turn is not none {
    @trot_home()
  } else if @nose.strongest_lead(@cell()) is some(lead) {
    @follow(lead)
  } else if @nose.cast_about(@cell()) is some(cell) {
    @path.push(cell)
  } else {
    @turn = Turn(@nose, @cell(), @paces())
    @trot_home()
  }
}

fn Walk.follow(edit self, lead: Print) {
  proved require lead.cell == @cell() and @nose.is_lead(lead) and @paces() < paces_before_breakfast
  proved require @turn is none
  claim @turn is none
  claim @has_just_followed(lead, old self)
  claim @has_kept_tally(lead.scent, old self)
  claim @diary.is_kept_up(old @diary, @nose, @cell(), lead.scent)
  claim if (old self).diary_adds_up() { @diary_adds_up() }

  chase = @diary.add_pace(@nose, lead)
  @nose.followed.add(nose.stretch_of(lead))
  cell = lead.from
  @path.push(cell)

  if @nose.village.at(cell) == :door(lead.scent) {
    find = Find { source: lead.scent, story: chase.story }
    @nose.tally.add(find)
    @nose.followed.clear()
    @diary.end_chase(chase, cell, :found(find.points()))
  } else if @nose.leads_at(cell).all(next => next.scent != lead.scent) {
    @diary.end_chase(chase, cell, diary.why_lost(@nose, cell, lead.scent))
  }
}

fn Walk.trot_home(edit self) {
  proved require @turn is not none and @paces() < paces_before_breakfast

  if @turn?.cell_after(@paces()) is some(cell) { @path.push(cell) } else { @is_over = true }
}

pub fn Walk.finish(edit self) {
  claim terminates
  claim @is_over

  // He's never left standing in a field while he has paces to spare and a clear way home.
  claim @cell() == @nose.village.kennel
    or @paces() == 120
    or not trot.has_way_home(@nose.village, @nose.scented_cells(), @cell())

  while not @is_over {
    decreases (120 - @paces(), if @is_over { 0 } else { 1 })

    @advance()
  }
}
