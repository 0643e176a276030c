// The round that's being watched, and the controls for watching it.
import ./rules/grid { Cell }
import ./rules/round { Round }
import ./rules/village { Village }
import ./saved

const hurry_factor = 3.0

pub var round = Round.at_dawn(saved.holding.village)
pub var is_playing = false
pub var is_hurrying = false

pub live phase = @round.phase()
pub live is_at_kennel = @phase == :morning and @round.walk?.paces() == 0

pub fn wait_at_dawn(village: Village) {
  @round = Round.at_dawn(village)
  @is_playing = false
}

pub fn start_day(village: Village) {
  @round = Round(village)
  @is_playing = true
}

pub fn toggle_playing() { @is_playing = not @is_playing }

pub fn toggle_hurrying() { @is_hurrying = not @is_hurrying }

pub fn skip() { @round.skip_phase() }

pub fn finish() {
  while @phase != :breakfast { skip() }
}

// The scent on these cells is gone for good, even if the change is undone.
pub fn dig_up(cells: [Cell]) {
  finish()
  for cell in cells { @round.dig_up(cell) }
}

pub fn pass_time(seconds: F64) {
  if @is_playing and @phase != :breakfast {
    @round.play(seconds * (if @is_hurrying { hurry_factor } else { 1.0 }))
  }
}
