import ./grid
import ./helpers { clearing, scattered }

fn outcomes(village: Village) -> List<Outcome> {
  plan_outings(village)[0].errands.map(errand => errand.outcome)
}

test "an outing goes to the shop, stays a while, and comes home" {
  village = clearing(["A..Kk"])
  expect plan_outings(village).map(outing => outing.route) == [[0, 1, 2, 3, 3, 3, 3, 2, 1, 0]]
  expect outcomes(village) == [:done, :not_built]
}

test "a shop that's walled off is skipped" {
  expect outcomes(clearing(["S.AtKk"])) == [:no_way, :done]
}

test "an errand that would run past bedtime is skipped" {
  village = clearing([
    "F...............",
    "Utttttttttttttt.",
    "................",
    ".ttttttttttttttt",
    "..............Yk",
  ])
  expect outcomes(village) == [:no_time, :done, :not_built]
}

test "a resident who went in at one side of a shop and out at the other gets home" {
  route = plan_outings(clearing(["A.K.Sk"]))[0].route
  expect route == [0, 1, 2, 2, 2, 2, 3, 4, 4, 4, 4, 3, 2, 1, 0]
}

test "everyone walks a step at a time, and is home by bedtime" (seed: u32) {
  village = scattered(seed)
  for outing in plan_outings(village) {
    route = outing.route
    expect village.at(route[0]) == :door(outing.resident) and route.last() == route[0]
    expect outing.leaves_at + route.size <= clock.bedtime
    for i in 1..route.size {
      expect grid.distance(route[i - 1], route[i]) <= 1 and village.at(route[i]) != :tree
    }
  }
}
