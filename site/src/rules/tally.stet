// The sources that the beagle has found this morning, and what they're worth.
import ./source { Source }

pub const points_per_source = 10

// `story` is what he gathered on the way: a point for each scent under each pace of the trail.
pub data Find { key source: Source, story: Int }

pub fn Find.points(self) -> Int { points_per_source + @story }

pub type Tally { pub readonly finds: List<Find> }
  // Each source scores once per morning.
  claim every later in 0..@finds.size {
    every earlier in 0..later { @finds[earlier].source != @finds[later].source }
  }

pub fn Tally.new() -> Tally { Tally { finds: [] } }

pub fn Tally.has(self, source: Source) -> Bool { @finds.any(find => find.source == source) }

pub fn Tally.score(self) -> Int { @finds.sum(find => find.points()) }

pub fn Tally.add(edit self, find: Find) {
  claim @has(find.source)
  claim @score() == old @score() + (if old @has(find.source) { 0 } else { 10 + find.story })

  if not @has(find.source) { @finds.push(find) }
}

test "a source that's found again adds nothing" {
  var tally = Tally()
  tally.add(Find { source: :bakery, story: 5 })
  tally.add(Find { source: :ada, story: 2 })
  tally.add(Find { source: :bakery, story: 70 })
  expect tally.score() == 27
}
