// The village's day, which runs from eight in the morning to the next dawn. A resident takes one
// step at each tick.

const minutes_per_tick = 5
const ticks_per_hour = 60 / minutes_per_tick
const first_hour = 8

pub const bedtime = tick_at(23)
pub const dawn = tick_at(24 + 6)

pub fn tick_at(hour: Int) -> Int { (hour - first_hour) * ticks_per_hour }

// The hours go on past 24, so that dawn is at 30.
pub fn hour_at(tick: F64) -> F64 { F64(first_hour) + tick / F64(ticks_per_hour) }

pub fn time_text(tick: Int) -> Text {
  minutes = first_hour * 60 + tick * minutes_per_tick
  "{minutes / 60 % 24}:{(minutes % 60).zero_pad(2)}"
}

expect [0, 13, bedtime, dawn].map(tick => time_text(tick)) == ["8:00", "9:05", "23:00", "6:00"]
