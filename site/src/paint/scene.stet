// All that one frame of the picture shows.
import ../rules/clock
import ../rules/round { Round }
import ../rules/village { Village }
import ./space { Point }

// `village` is the one that the player has now, which may have changed since the round was played.
// `seconds` drives the small movements, such as ripples and a wagging tail.
pub data Scene { village: read Village, round: read Round, seconds: F64 }

pub fn Scene.ticks(self) -> F64 {
  F64(@round.day.tick) + (if @round.phase() == :errands { @round.stride } else { 0.0 })
}

pub fn Scene.hour(self) -> F64 { clock.hour_at(@ticks()) }

// This is 0 by day, and 1 in the dead of night.
pub fn Scene.night(self) -> F64 { (min(@hour() - 18.5, 30.0 - @hour()) / 2.5).clamp(0.0, 1.0) }

pub fn Scene.shade_at(self, _point: Point) -> F64 { @night() * 0.5 }
