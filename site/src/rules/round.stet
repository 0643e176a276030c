// A day and the morning after it, played out at a speed that's good to watch.
import ./clock
import ./day { Day }
import ./grid { Cell }
import ./village { Village }
import ./walk { Walk }

const ticks_per_busy_second = 9.0
const ticks_per_quiet_second = 45.0
const paces_per_second = 3.2
const seconds_after_chapter = 1.1

pub const shower_ticks = 11

pub type Phase = errands | morning | breakfast

// `stride` is how much of the latest step has been shown, from 0 to 1. `pause` is the same for the
// moment that the beagle takes at the end of a trail.
pub type Round {
  pub readonly day: Day,
  pub readonly walk: Walk? = none,
  pub readonly stride: F64 = 0.0,
  pub readonly pause: F64? = none,
}
  // The morning's trails are the day's trails at dawn. Only after breakfast can any be dug up.
  claim if @walk is some(walk) {
    @day.tick == clock.dawn
      and walk.nose.village == @day.village
      and (walk.nose.trails == @day.trails or walk.is_over)
  }
  // The diary's points add up to the score.
  claim if @walk is some(walk) { walk.diary_adds_up() }
  claim every method except [dig_up] { @carries_on_from(old self) }

// The day only ages. A morning begins on its trails, and never starts over.
spec fn Round.carries_on_from(self, earlier: Round) -> Bool {
  @day.has_aged_from(earlier.day) and match (earlier.walk, @walk) {
    (none, none) => true
    (none, some(walk)) => walk.nose.trails == @day.trails
    (some(before), some(walk)) => walk.carries_on_from(before) and @day == earlier.day
    (some(_), none) => false
  }
}

pub fn Round.new(village: Village) -> Round { Round { day: Day(village) } }

pub fn Round.at_dawn(village: Village) -> Round {
  claim result.day.village == village
  claim result.walk is some(walk) and walk.paces() == 0 and not walk.is_over

  var round = Round(village)
  round.skip_phase()
  round
}

pub fn Round.phase(self) -> Phase {
  walk = @walk else return :errands
  if walk.is_over { :breakfast } else { :morning }
}

pub fn Round.play(edit self, seconds: F64) {
  match @phase() {
    :errands => @play_errands(seconds)
    :morning => @play_morning(seconds)
    :breakfast => {}
  }
}

fn Round.play_errands(edit self, seconds: F64) {
  is_busy = @day.tick < shower_ticks or @day.is_anyone_out()
  @stride += seconds * (if is_busy { ticks_per_busy_second } else { ticks_per_quiet_second })
  while @stride >= 1.0 and not @day.is_over() {
    @day.advance()
    @stride -= 1.0
  }

  if @day.is_over() { @skip_phase() }
}

fn Round.play_morning(edit self, seconds: F64) {
  @stride += seconds * paces_per_second
  if @stride < 1.0 { return }

  if @pause is some(pause) {
    @stride = 1.0
    @pause = if pause < 1.0 { min(1.0, pause + seconds / seconds_after_chapter) } else { none }
  } else if edit @walk is some(walk) {
    chapters = walk.diary.chapters.size
    walk.advance()
    @stride = if walk.is_over { 1.0 } else { min(1.0, @stride - 1.0) }
    if walk.diary.chapters.size > chapters { @pause = 0.0 }
  }
}

// The page skips until it's breakfast, so a skip that stopped short would hang it.
pub fn Round.skip_phase(edit self) {
  claim terminates
  claim @phase() == (if old @phase() == :errands { Phase.morning } else { Phase.breakfast })

  (@stride, @pause) = (1.0, none)
  if edit @walk is some(walk) {
    walk.finish()
  } else {
    @day.finish()
    @walk = Walk(@day.village, @day.trails)
  }
}

// The morning keeps the trails that it had, so its score and its diary stand.
pub fn Round.dig_up(edit self, cell: Cell) {
  require @phase() == :breakfast
  claim identical(@walk, old @walk)
  claim @day.trails.prints == (old @day.trails.prints).filter(print => print.cell != cell)

  @day.dig_up(cell)
}
