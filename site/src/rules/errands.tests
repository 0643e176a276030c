import ./day { Day }
import ./grid
import ./helpers { at, both_ways, clearing, replanned, scattered_over }

fn outcomes(village: Village) -> List<Outcome> {
  plan_outings(village)[0].errands.map(errand => errand.outcome)
}

test "an outing goes to the shop, stays a while, and comes home" {
  village = clearing(["A..Kk"])
  expect plan_outings(village).map(outing => outing.route) == [[0, 1, 2, 3, 3, 3, 3, 2, 1, 0]]
  expect outcomes(village) == [:done, :not_built]
}

test "a shop that's walled off is skipped" {
  expect outcomes(clearing(["S.AtKk"])) == [:no_way, :done]
}

test "an errand that would run past bedtime is skipped" {
  village = clearing([
    "F...............",
    "Utttttttttttttt.",
    "................",
    ".ttttttttttttttt",
    "..............Yk",
  ])
  expect outcomes(village) == [:no_time, :done, :not_built]
}

test "a resident who went in at one side of a shop and out at the other gets home" {
  route = plan_outings(clearing(["A.K.Sk"]))[0].route
  expect route == [0, 1, 2, 2, 2, 2, 3, 4, 4, 4, 4, 3, 2, 1, 0]
}

test "everyone walks a step at a time, and is home by bedtime" (seed: u32) {
  village = each(both_ways(seed))
  for outing in plan_outings(village) {
    route = outing.route
    expect village.at(route[0]) == :door(outing.resident) and route.last() == route[0]
    expect outing.leaves_at + route.size <= clock.bedtime
    for i in 1..route.size {
      expect grid.distance(route[i - 1], route[i]) <= 1 and village.at(route[i]) != :tree
    }
  }
}

// What someone watching the day would see of one resident.
data Sighting { left_at: Int? = none, stops: List<Source> = [], back_at: Int? = none }

test "a resident leaves on the hour, stops at each call in order, and is back when they said" (
  seed: u32,
) {
  village = each(both_ways(seed))
  var day = Day(village)
  var seen = day.walkers.map(_ => Sighting {})
  while not day.is_over() {
    (tick, was_at) = (day.tick, day.walkers.map(walker => walker.cell()))
    day.advance()
    for w, walker in day.walkers {
      has_moved = walker.cell() != was_at[w]
      if has_moved and seen[w].left_at is none { seen[w].left_at = tick }
      :door(door) = village.at(walker.cell()) else continue
      if door == walker.outing.resident {
        if has_moved { seen[w].back_at = day.tick }
      } else if has_moved {
        expect walker.outing.errands.has(Errand { place: door, outcome: :done })
      } else {
        seen[w].stops.push(door)
      }
    }
  }

  housed = village.plans.filter(plan => village.sources().has(plan.resident))
  expect day.walkers.size == housed.size
  for w, plan in housed {
    outing = day.walkers[w].outing
    expect outing.resident == plan.resident and outing.errands.map(it => it.place) == plan.calls
    made = outing.errands.filter(it => it.outcome == :done)
    expect seen[w].stops == made.flat_map(it => [it.place, it.place, it.place])
    expect seen[w].left_at == (if made.is_empty() { none } else { some((plan.hour - 8) * 12) })
    expect seen[w].back_at == outing.back_at() and (seen[w].back_at else 0) < (23 - 8) * 12
  }
}

// Both calls take twelve ticks in all.
test "a call that would bring someone home at exactly 23:00 is too far" {
  var village = Village(0)
  village.put(at(3, 5), :door(:ada))
  village.put(at(5, 5), :door(:bakery))
  village.put(at(4, 6), :door(:fish_stall))
  village.set_plan(Plan { resident: :ada, hour: 21, calls: [:bakery, :fish_stall] })
  expect outcomes(village) == [:done, :done]
  expect plan_outings(village)[0].back_at() == clock.tick_at(22)
  village.set_plan(Plan { resident: :ada, hour: 22, calls: [:bakery, :fish_stall] })
  expect outcomes(village) == [:done, :no_time]
  expect plan_outings(village)[0].back_at() == clock.tick_at(22) + 7
}

test "calls are tried after each kind of skipped one" {
  var village = clearing(["StA.K..U", "k.......", "........", "........", ".......B"])
  village.set_plan(Plan { resident: :ada, hour: 22, calls: [:finn, :fish_stall, :bram, :bakery] })
  expect outcomes(village) == [:not_built, :no_way, :no_time, :done]
}

test "two residents can share an hour, and call on each other" {
  var village = clearing(["A..Bk"])
  village.set_plan(Plan { resident: :ada, hour: 12, calls: [:bram] })
  village.set_plan(Plan { resident: :bram, hour: 12, calls: [:ada] })
  expect plan_outings(village).map(outing => (outing.leaves_at, outing.back_at()))
    == [(48, some(57)), (48, some(57))]
}

// A plain model of a day's plan, in minutes. It shares only the search for a route.
fn model_day(village: Village, plan: Plan, home: Cell) -> (List<Outcome>, Text?) {
  var found = List<Outcome>(), here = home, steps = 0, minute = plan.hour * 60
  var back: Text? = none
  for place in plan.calls {
    door = village.door_of(place) else {
      found.push(:not_built)
      continue
    }

    there = routes.easiest(village, here, door)?.size else {
      found.push(:no_way)
      continue
    }

    done_at = minute + there * 5 + 15
    home_at = done_at + (routes.easiest(village, door, home)?.size else steps + there) * 5
    found.push(if home_at < 23 * 60 { :done } else { :no_time })
    if home_at < 23 * 60 {
      (here, steps, minute) = (door, steps + there, done_at)
      back = "{home_at / 60}:{(home_at % 60).zero_pad(2)}"
    }
  }

  (found, back)
}

// In the woods, many doors are walled off, and some are the only way home from another.
test "the calls that are skipped, their reasons and the time home agree with a plain model" (
  seed: u32,
) {
  woods = replanned(scattered_over([:lawn, :lawn, :tree], seed), seed)
  village = each(both_ways(seed) + [woods])
  for outing in plan_outings(village) {
    back = outing.back_at().map(tick => clock.time_text(tick))
    expect (outing.errands.map(errand => errand.outcome), back)
      == model_day(village, village.plan_of(outing.resident), outing.route[0])
  }
}
