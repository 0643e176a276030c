import ./rules/errands
import ./rules/first_village { first_village }
import ./rules/helpers { at_dawn, both_ways, clearing, morning_in, scattered, scattered_over }
import ./rules/plan { Plan }
import ./rules/puzzles
import ./rules/source
import ./rules/village { Village }

test "each source that he missed gets the right reason" {
  expect why_missed(morning_in(clearing(["A..Y", "tk"])), :dairy) == "nobody carried its scent"
  expect why_missed(morning_in(clearing(["A..~.K", "tk"])), :bakery) == "he lost its trail"
  expect why_missed(morning_in(clearing(["A..Ktk"])), :bakery) == "he never got on to its trail"
}

// The long wade washes the bread off Ada's shoes, so its only print is on the cobbles.
test "a scent that has faded everywhere is said to have gone" {
  expect why_missed(morning_in(clearing(["A~~~~~~~~~~o~Kk"])), :bakery)
    == "its trail had gone by dawn"
}

// Ada does go to the bakery, but eleven steps through the water leave nothing on her shoes.
test "a scent that was washed off isn't said to be one that nobody carried" {
  walk = morning_in(clearing(["A~~~~~~~~~~~K", "k"]))
  expect why_missed(walk, each(:ada, :bakery)) == "the water washed its scent away"
}

test "a source that he had no time for is put down to breakfast" {
  walk = morning_in(scattered(963))
  expect walk.paces() == 120 and walk.missed().has(:ada)
  expect why_missed(walk, :ada) == "breakfast came first"
}

test "a miss isn't put down to breakfast if it's the trot home that uses up his paces" {
  walk = morning_in(scattered(8405))
  expect walk.turn?.paces == 115 and walk.paces() == 120 and walk.missed().has(:fish_stall)
  expect why_missed(walk, :fish_stall) == "he never got on to its trail"
}

// In this village he sets off after the mint tea from the dairy, and then turns off after the
// roses.
test "a scent that he left for another isn't said to be one that he never met" {
  expect why_missed(morning_in(puzzles.all[5].start), :dev) == "a stronger scent led him away"
}

fn expect_true_reasons(village: Village) {
  var walk = at_dawn(village), taken = Set<Source>()
  while not walk.is_over {
    lead = walk.nose.strongest_lead(walk.cell())
    walk.advance()
    if not walk.is_over and lead is some(print) { taken.add(print.scent) }
  }

  stepped_off = errands.plan_outings(village).flat_map(outing => outing.route.reversed()[1..])
  for scent in walk.missed() {
    was_carried = stepped_off.any(cell => village.at(cell) == :door(scent))
    prints = walk.nose.trails.prints.filter(print => print.scent == scent)
    has_trail = prints.any(print => print.strength > 0)
    was_lost = walk.diary.chapters.any(chapter => chapter.chase.scent == scent)
    expect match why_missed(walk, scent) {
      "nobody carried its scent" => not was_carried
      "the water washed its scent away" => was_carried and prints.is_empty()
      "its trail had gone by dawn" => not prints.is_empty() and not has_trail
      "he lost its trail" => was_lost
      "breakfast came first" => has_trail and walk.paces() - walk.paces_homeward() == 120
      "a stronger scent led him away" => taken.has(scent) and not was_lost
      "he never got on to its trail" => has_trail and not taken.has(scent)
      else => false
    }
  }
}

test "each reason for a miss is true of that morning" (seed: u32) {
  expect_true_reasons(each(both_ways(seed)))
}

// With few neighbors and long wades, some shops get no callers and some scents never come ashore.
test "each reason for a miss is true in a flooded village" (seed: u32) {
  var village = scattered_over([:stream], seed)
  for home in source.homes[2..] {
    if village.door_of(home) is some(cell) { village.clear(cell) }
  }

  expect_true_reasons(village)
}

test "each reason for a loss is true of the cell where he stopped" (seed: u32) {
  village = each(both_ways(seed))
  var walk = at_dawn(village)
  while not walk.is_over {
    told = walk.diary.chapters.size
    walk.advance()
    chapter = walk.diary.chapters.get(told) else continue
    (scent, cell) = (chapter.chase.scent, walk.cell())
    if walk.has_traced(scent) { continue }

    ways_on = walk.nose.trails.prints
      .filter(print => (print.cell, print.scent) == (cell, scent) and print.strength > 0)
      .map(print => print.from)
    reason = headline(chapter)
    if ways_on.any(way => village.at(way) == :stream) {
      expect reason == "Lost the {scent.smell} at the water’s edge."
    } else if walk.nose.trails.sniff(cell).all(whiff => whiff.scent != scent) {
      expect reason == "Lost the {scent.smell} where the trail had faded."
    } else {
      expect reason == "Gave up on the {scent.smell}, with no way on that he hadn’t tried."
      expect ways_on.all(way => walk.path.has(way))
    }
  }
}

test "a chapter says how far he went, on whose trail, and what he passed over" {
  expect morning_in(clearing(["A...K", "tk"])).diary.chapters.map(detail) == [
    "1 pace. Ada had carried it. At a fork, it beat the warm bread.",
    "4 paces. Ada had carried it.",
  ]
}

test "with the usual errands, each shop's hint names its three customers, with a home or not" {
  village = each(first_village, Village(0))
  expect [Tool.bakery, :fish_stall, :butcher, :dairy].map(tool => hint(tool, village)) == [
    "Warm bread, for Ada, Bram and Elsie.",
    "Herring, for Ada, Cora and Dev.",
    "Sausages, for Bram, Dev and Finn.",
    "Ripe cheese, for Cora, Elsie and Finn.",
  ]
  expect hint(:home, village) == "Each of the six neighbors has a scent, and errands to run."
}

test "a shop's hint follows the lists, down to nobody" {
  var village = copy first_village
  hints = [Source.dev, :ada, :cora].map(resident => {
    village.set_plan(Plan { resident, hour: 9, calls: [:bakery] })
    hint(:fish_stall, village)
  })

  expect hints == ["Herring, for Ada and Cora.", "Herring, for Cora.", "Herring, for nobody yet."]
  expect hint(:bakery, village) == "Warm bread, for Ada, Bram, Cora, Dev and Elsie."
}

expect [0, 1, 10, 11, 1000].map(strength => percent(strength)) == [0, 1, 1, 2, 100]
