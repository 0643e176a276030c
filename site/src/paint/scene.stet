// All that one frame of the picture shows.
import ../rules/clock
import ../rules/errands { Outing }
import ../rules/grid { Cell }
import ../rules/round { Round }
import ../rules/source { Source }
import ../rules/village { Village }
import ../rules/walk { Walk }
import ./space { Point, center }

// The nose's view fades out over this distance.
pub const nose_fringe = 2.5

// `village` is the one that the player has now, which may have changed since the round was played.
// `seconds` drives the small movements, such as ripples and a wagging tail.
pub data Scene {
  village: read Village,
  round: read Round,
  is_changed_since_round: Bool,
  seconds: F64,
  nose_radius: F64,
  spotlight: Source?,
  cursor: Cell?,
  planned: [Outing],
  name_size: F64,
}

pub fn Scene.ticks(self) -> F64 {
  F64(@round.day.tick) + (if @round.phase() == :errands { @round.stride } else { 0.0 })
}

pub fn Scene.hour(self) -> F64 { clock.hour_at(@ticks()) }

// This is 0 by day, and 1 in the dead of night.
pub fn Scene.night(self) -> F64 { (min(@hour() - 18.5, 30.0 - @hour()) / 2.5).clamp(0.0, 1.0) }

// He's at his kennel during the day, and goes back there once the village is being changed.
pub fn Scene.walk(self) -> read Walk? {
  if not @is_changed_since_round and @round.walk is some(walk) { return walk }
  none
}

pub fn Scene.beagle(self) -> Point {
  walk = @walk() else return @spot_on(@village.kennel)
  previous = walk.path[max(walk.paces() - 1, 0)]
  @spot_on(previous).toward(@spot_on(walk.cell()), @round.stride)
}

// He stands beside his kennel, and not on it.
fn Scene.spot_on(self, cell: Cell) -> Point {
  if cell == @village.kennel { center(cell).moved(0.4, 0.15) } else { center(cell) }
}

// This is 1 inside the nose's view, and 0 outside it.
pub fn Scene.nose_at(self, point: Point) -> F64 {
  ((@nose_radius - point.distance_to(@beagle())) / nose_fringe).clamp(0.0, 1.0)
}

pub fn Scene.shade_at(self, point: Point) -> F64 { max(@night() * 0.55, @nose_at(point) * 0.75) }
