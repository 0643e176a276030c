// When a resident means to leave, and where they mean to call.
import ./source { Source }

pub const earliest_hour = 9
pub const latest_hour = 22
pub const most_calls = 4

pub data Plan { resident: Source, hour: Int, calls: List<Source> }

pub const usual_plans: List<Plan> = [
  Plan { resident: :ada, hour: 9, calls: [:bakery, :fish_stall] },
  Plan { resident: :bram, hour: 10, calls: [:butcher, :bakery, :ada] },
  Plan { resident: :cora, hour: 12, calls: [:dairy, :fish_stall, :bram] },
  Plan { resident: :dev, hour: 14, calls: [:fish_stall, :butcher, :cora] },
  Plan { resident: :elsie, hour: 16, calls: [:bakery, :dairy, :dev] },
  Plan { resident: :finn, hour: 17, calls: [:dairy, :butcher, :elsie] },
]

pub fn Plan.is_allowed(self) -> Bool {
  claim result
    == (9 <= @hour <= 22 and @calls.size <= 4 and every i, place in @calls {
      place != @resident and every earlier in 0..i { @calls[earlier] != place }
    })

  if not (earliest_hour <= @hour <= latest_hour) or @calls.size > most_calls { return false }
  for i, place in @calls {
    if place == @resident or @calls[..i].has(place) { return false }
  }

  true
}

// The places that could be added as its last call.
pub fn Plan.places_on_offer(self) -> List<Source> {
  claim every place: Source {
    result.has(place) == (@calls.size < 4 and place != @resident and not @calls.has(place))
  }

  if @calls.size >= most_calls { return [] }
  Source.all.filter(place => place != @resident and not @calls.has(place))
}

pub fn plan_in(plans: [Plan], resident: Source) -> Plan {
  plans.first_where(plan => plan.resident == resident) else panic("only residents have plans")
}

pub fn usual_plan(resident: Source) -> Plan { plan_in(usual_plans, resident) }
