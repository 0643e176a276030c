// The outing that comes of each resident's plan, in a given village.
import ./clock
import ./grid { Cell }
import ./plan { Plan }
import ./routes
import ./source { Source }
import ./village { Village }

const ticks_per_call = 3

pub type Outcome = done | not_built | no_way | no_time

pub data Errand { key place: Source, outcome: Outcome }

// The route has a cell for each tick, so it repeats a door for as long as the resident stays there.
pub data Outing { key resident: Source, leaves_at: Int, errands: List<Errand>, route: List<Cell> }
  where route.size > 0

// The tick at which they're home again, or none if they make no call and so stay there.
pub fn Outing.back_at(self) -> Int? {
  if @route.size == 1 { none } else { @leaves_at + @route.size - 1 }
}

// It starts from home on the hour, and ends there before 23:00. Tick 0 is 8:00, and twelve make an
// hour.
spec fn Outing.keeps_hours(self, village: Village, hour: Int) -> Bool {
  @leaves_at == (hour - 8) * 12
    and village.at(@route[0]) == :door(@resident)
    and @route[@route.size - 1] == @route[0]
    and @leaves_at + @route.size - 1 < (23 - 8) * 12
}

// It stays three ticks at each call that isn't skipped, and comes to no other door but its own.
spec fn Outing.makes_just_its_calls(self, village: Village) -> Bool {
  (every errand in @errands {
    errand.outcome != :done or any at in 3..@route.size {
      every i in at - 3..=at { village.at(@route[i]) == :door(errand.place) }
    }
  })
    and every cell in @route {
      if village.at(cell) is :door(place) {
        place == @resident or @errands.has(Errand { place, outcome: :done })
      }
    }
}

// It comes to no call's door until it has been to every earlier call that isn't skipped.
spec fn Outing.calls_in_order(self, village: Village) -> Bool {
  every later in 0..@errands.size {
    every earlier in 0..later {
      every at in 0..@route.size {
        if village.at(@route[at]) == :door(@errands[later].place)
            and @errands[earlier].outcome == :done {
          any i in 0..at { village.at(@route[i]) == :door(@errands[earlier].place) }
        }
      }
    }
  }
}

spec fn Outing.keeps_to(self, plan: Plan, village: Village) -> Bool {
  @resident == plan.resident
    and @errands.map(errand => errand.place) == plan.calls
    and @keeps_hours(village, plan.hour)
    and @makes_just_its_calls(village)
    and @calls_in_order(village)
}

pub fn plan_outings(village: Village) -> List<Outing> {
  claim every outing in result {
    any plan in village.plans { outing.keeps_to(plan, village) }
  }

  claim every plan in village.plans {
    village.door_of(plan.resident) is none
      or any outing in result { outing.resident == plan.resident }
  }

  village.plans.filter_map(plan => plan_outing(village, plan))
}

// Whether anyone's outing takes them out of this source's door.
pub fn is_carried(village: Village, source: Source) -> Bool {
  plan_outings(village).any(
    outing => outing.route.size > 1 and outing.route.any(cell => village.at(cell) == :door(source))
  )
}

// Returns none for someone who has no home here.
fn plan_outing(village: Village, plan: Plan) -> Outing? {
  proved require plan.is_allowed()
  claim (result is none) == (village.door_of(plan.resident) is none)
  claim if result is some(outing) { outing.keeps_to(plan, village) }

  home = try village.door_of(plan.resident)
  leaves_at = clock.tick_at(plan.hour)
  var outing = Outing { resident: plan.resident, leaves_at, errands: [], route: [home] }
  for at, place in plan.calls {
    invariant outing.errands.map(errand => errand.place) == plan.calls[..at]
    invariant outing.makes_just_its_calls(village) and outing.calls_in_order(village)

    outcome = outing.call_at(village, place)
    outing.errands.push(Errand { place, outcome })
  }

  outing.route.append(way_home(village, outing.route))
  outing
}

// Extends the route to a place, so long as the resident could still be home by bedtime.
fn Outing.call_at(edit self, village: Village, place: Source) -> Outcome {
  proved require village.at(@route[@route.size - 1]) != :door(place)
  spec before = old @route
  claim identical(self, Outing { ..old self, route: @route })
  claim if result != :done { @route == before }
  claim @route.size >= before.size and every i, cell in before { @route[i] == cell }
  claim if result == :done {
    @route.size >= before.size + 4
      and (every i in @route.size - 4..@route.size { village.at(@route[i]) == :door(place) })
      and (every i in before.size..@route.size {
        village.at(@route[i]) == :door(place) or not village.at(@route[i]).is_building()
      })
      and @leaves_at + @route.size + way_home(village, @route).size <= clock.bedtime
  }

  door = village.door_of(place) else return :not_built
  there = routes.easiest(village, @route[@route.size - 1], door) else return :no_way
  longer = @route + there + List.filled(ticks_per_call, door)
  if @leaves_at + longer.size + way_home(village, longer).size > clock.bedtime { return :no_time }

  @route = longer
  :done
}

// If the only way home is through a place that they called at, they go back the way they came.
fn way_home(village: Village, route: [Cell]) -> List<Cell> {
  claim (result.last() else route[route.size - 1]) == route[0]
  claim route.size > 1 or result.is_empty()
  claim every cell in result { route.has(cell) or not village.at(cell).is_building() }

  if routes.easiest(village, route[route.size - 1], route[0]) is some(direct) { return direct }

  var back = List<Cell>()
  for i in reverse 1..route.size {
    invariant (back.last() else route[route.size - 1]) == route[i - 1]

    if route[i - 1] != route[i] { back.push(route[i - 1]) }
  }

  back
}
