// A day and the morning after it, played out at a speed that's good to watch.
import ./day { Day }
import ./village { Village }
import ./walk { Walk }

const ticks_per_busy_second = 9.0
const ticks_per_quiet_second = 45.0
const paces_per_second = 3.2
const seconds_after_chapter = 1.1

pub const shower_ticks = 11

pub type Phase = errands | morning | breakfast

// `stride` is how much of the latest step has been shown, from 0 to 1. `pause` is the same for the
// moment that the beagle takes at the end of a trail.
pub data Round { day: Day, walk: Walk? = none, stride: F64 = 0.0, pause: F64? = none }

pub fn Round.new(village: Village) -> Round { Round { day: Day(village) } }

pub fn Round.at_dawn(village: Village) -> Round {
  var round = Round(village)
  round.skip_phase()
  round
}

pub fn Round.phase(self) -> Phase {
  walk = @walk else return :errands
  if walk.is_over { :breakfast } else { :morning }
}

pub fn Round.play(edit self, seconds: F64) {
  match @phase() {
    :errands => @play_errands(seconds)
    :morning => @play_morning(seconds)
    :breakfast => {}
  }
}

fn Round.play_errands(edit self, seconds: F64) {
  is_busy = @day.tick < shower_ticks or @day.is_anyone_out()
  @stride += seconds * (if is_busy { ticks_per_busy_second } else { ticks_per_quiet_second })
  while @stride >= 1.0 and not @day.is_over() {
    @day.advance()
    @stride -= 1.0
  }

  if @day.is_over() { @skip_phase() }
}

fn Round.play_morning(edit self, seconds: F64) {
  @stride += seconds * paces_per_second
  if @stride < 1.0 { return }

  if @pause is some(pause) {
    @stride = 1.0
    @pause = if pause < 1.0 { min(1.0, pause + seconds / seconds_after_chapter) } else { none }
  } else if edit @walk is some(walk) {
    chapters = walk.chapters.size
    walk.advance()
    @stride = if walk.is_over { 1.0 } else { min(1.0, @stride - 1.0) }
    if walk.chapters.size > chapters { @pause = 0.0 }
  }
}

pub fn Round.skip_phase(edit self) {
  (@stride, @pause) = (1.0, none)
  if edit @walk is some(walk) {
    walk.finish()
  } else {
    @day.finish()
    @walk = Walk(@day.village, @day.trails)
  }
}
