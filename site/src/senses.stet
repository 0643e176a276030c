// Whether the village is being seen or smelled.
import ./rules/source { Source }
import ./show

// The nose's view is a circle that spreads out from the beagle, until it has this radius.
const whole_village = 22.0
const seconds_to_spread = 1.0

pub var is_nose_view = false
pub var nose_radius = 0.0

// The one scent that the player has picked out from the rest.
var picked: Source? = none

pub live spotlight = if @picked is some(scent) and show.round.day.village.door_of(scent) is none {
  none
} else {
  @picked
}

pub fn toggle_nose_view() { @is_nose_view = not @is_nose_view }

pub fn toggle_spotlight(scent: Source) {
  @picked = if @picked == scent { none } else { scent }
}

live is_beagle_out = show.phase == :morning and not show.is_at_kennel

// The view changes by itself when he sets off and when he's done, and is the player's in between.
task follow_beagle {
  restart on @is_beagle_out

  @is_nose_view = @is_beagle_out
}

pub fn ease(seconds: F64, is_calm: Bool) {
  goal = if @is_nose_view { whole_village } else { 0.0 }
  most = whole_village * (if is_calm { 1.0 } else { seconds / seconds_to_spread })
  @nose_radius += (goal - @nose_radius).clamp(-most, most)
}
