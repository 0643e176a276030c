import ./helpers { clearing }
import ./plan { Plan }

test "a field is bare wherever its kennel is, and one cell of anything else makes it worth keeping" {
  var field = Village(each(0, 175))
  expect not is_worth_keeping(field)
  field.put(20, each(:cobbles, :stream, :tree, :door(:ada)))
  expect is_worth_keeping(field)
}

test "replacing a village with an identical one leaves the kept one in place" {
  var holding = Holding { village: clearing(["kA"]), kept: clearing(["kB"]) }
  holding.replace(clearing(["kA"]))
  expect holding.to_bring_back() == clearing(["kB"])
}

test "the first village is kept once its errands have changed, and only then" {
  var planned = copy first_village
  planned.set_plan(Plan { resident: :ada, hour: 16, calls: [:bakery, :fish_stall] })
  var holding = Holding { village: planned }
  holding.replace(first_village)
  expect holding.to_bring_back() == planned
  holding.replace(planned)
  expect holding.kept == planned
}
