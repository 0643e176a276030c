// The outing that comes of each resident's plan, in a given village.
import ./clock
import ./grid { Cell }
import ./plan { Plan }
import ./routes
import ./source { Source }
import ./village { Village }

const ticks_per_call = 3

pub type Outcome = done | not_built | no_way | no_time

pub data Errand { key place: Source, outcome: Outcome }

// The route has a cell for each tick, so it repeats a door for as long as the resident stays there.
pub data Outing { key resident: Source, leaves_at: Int, errands: List<Errand>, route: List<Cell> }
  where route.size > 0

// The tick at which they're home again, or none if they make no call and so stay there.
pub fn Outing.back_at(self) -> Int? {
  if @route.size == 1 { none } else { @leaves_at + @route.size - 1 }
}

pub fn plan_outings(village: Village) -> List<Outing> {
  village.plans.filter_map(plan => plan_outing(village, plan))
}

// Whether anyone's outing takes them out of this source's door.
pub fn is_carried(village: Village, source: Source) -> Bool {
  plan_outings(village).any(
    outing => outing.route.size > 1 and outing.route.any(cell => village.at(cell) == :door(source))
  )
}

// Returns none for someone who has no home here.
fn plan_outing(village: Village, plan: Plan) -> Outing? {
  home = try village.door_of(plan.resident)
  leaves_at = clock.tick_at(plan.hour)
  var outing = Outing { resident: plan.resident, leaves_at, errands: [], route: [home] }
  for place in plan.calls {
    outcome = outing.call_at(village, place)
    outing.errands.push(Errand { place, outcome })
  }

  outing.route.append(way_home(village, outing.route))
  outing
}

// Extends the route to a place, so long as the resident could still be home by bedtime.
fn Outing.call_at(edit self, village: Village, place: Source) -> Outcome {
  door = village.door_of(place) else return :not_built
  there = routes.easiest(village, @route[@route.size - 1], door) else return :no_way
  longer = @route + there + List.filled(ticks_per_call, door)
  if @leaves_at + longer.size + way_home(village, longer).size > clock.bedtime { return :no_time }

  @route = longer
  :done
}

// If the only way home is through a place that they called at, they go back the way they came.
fn way_home(village: Village, route: [Cell]) -> List<Cell> {
  if routes.easiest(village, route[route.size - 1], route[0]) is some(direct) { return direct }

  var back = List<Cell>()
  for i in reverse 1..route.size {
    if route[i - 1] != route[i] { back.push(route[i - 1]) }
  }

  back
}
