// Villages that are nearly right, and can be mended with a few changes.
import ./sketch
import ./source { Source }
import ./tools { Tool }
import ./village { Village }
import ./walk { Walk }

pub type Goal = trace_all | avoid(source: Source, least_finds: Int) | score(Int)

pub data Puzzle {
  key title: Text,
  story: Text,
  goal: Goal,
  tools: List<Tool>,
  budget: Int,
  start: Village,
}

pub fn Puzzle.changes_left(self, village: Village) -> Int {
  @budget - village.differences(@start).size
}

pub type Refusal = fixed_building | over_budget

pub fn Puzzle.refusal(self, village: Village) -> Refusal? {
  if village.differences(@start).any(cell => @start.at(cell).is_building()) {
    return :fixed_building
  }

  if @changes_left(village) < 0 { :over_budget } else { none }
}

pub fn Puzzle.is_solved_by(self, walk: Walk) -> Bool {
  walk.is_over and match @goal {
    :trace_all => walk.missed().is_empty()
    :avoid(source, least) => not walk.has_traced(source) and walk.nose.tally.finds.size >= least
    :score(least) => walk.score() >= least
  }
}

pub const all: List<Puzzle> = [
  Puzzle {
    title: "Wet paws",
    story: "Ada and Bram wade to the bakery, and Biscuit won’t swim. Lay cobbles on the "
      + "stream, so that he finds every source.",
    goal: :trace_all,
    tools: [:cobbles],
    budget: 1,
    start: sketch.drawn("""
      ttt..t..~....ttt
      tt......~......t
      t.......~~..t...
      ..A......~......
      .........~......
      .....t...~...K..
      ..B......~......
      ........~~......
      ....k...~.....t.
      t.......~..t...t
      tt..t...~.....tt
      """),
  },
  Puzzle {
    title: "Cold stone",
    story: "Ada shops early, and by dawn half of the lane has forgotten her. Put in some "
      + "grass, so that Biscuit gets to the bakery.",
    goal: :trace_all,
    tools: [:lawn],
    budget: 2,
    start: sketch.drawn("""
      tt..t.....t...tt
      t......t.......t
      .....ttttttttt..
      .....tKooooooot.
      ....tttttttttot.
      .A..oooooooooot.
      ....tttttttttt..
      ..k.............
      .......~~~...t..
      t...t..~~~~....t
      tt............tt
      """),
  },
  Puzzle {
    title: "Just out of reach",
    story: "Ada passes four paces from the kennel, and Biscuit only casts three. Tempt her "
      + "closer, so that he finds both sources.",
    goal: :trace_all,
    tools: [:cobbles],
    budget: 4,
    start: sketch.drawn("""
      tt....t.....t.tt
      t..............t
      ..A..........K..
      ................
      ................
      t..............t
      .......k........
      ..t.........~~..
      ...........~~~..
      t....t......~..t
      ttt......t....tt
      """),
  },
  Puzzle {
    title: "A new neighbor",
    story: "The two ends of this village never meet. Find Bram a home, so that his errands "
      + "lead Biscuit to every source.",
    goal: :trace_all,
    tools: [:home],
    budget: 1,
    start: sketch.drawn("""
      tt.....tt.....tt
      t.k....tt......t
      .......t....U...
      .A..............
      ................
      ....K.........D.
      .......t........
      .......tt..Y....
      .......tt.......
      t.....ttt....F.t
      tt....tttt....tt
      """),
  },
  Puzzle {
    title: "Bath day",
    story: "Biscuit has just been washed, and he’d roll in the herring. Let him find at "
      + "least four sources, but not the fish stall.",
    goal: :avoid(:fish_stall, 4),
    tools: [:stream],
    budget: 1,
    start: sketch.drawn("""
      tt...t......t.tt
      t..............t
      ...A.......K....
      ................
      .......t........
      ..k.............
      .......S......t.
      ................
      ...B.......U....
      t......C.......t
      ttt...........tt
      """),
  },
  Puzzle {
    title: "The scenic route",
    story: "Everyone here takes the short way, which makes for short stories. Give Biscuit "
      + "a morning worth 560 points.",
    goal: :score(560),
    tools: [:tree, :lawn, :cobbles, :stream],
    budget: 3,
    start: sketch.drawn("""
      tt....t....~..tt
      t.A.....K..~...t
      ...........~.C..
      .....oo...~~....
      .E..ooooooHoo..t
      .....oo...~.....
      ..........~...S.
      .B...Y....~~....
      ........U..~....
      t..k.......~~F.t
      tt....t..D..~.tt
      """),
  },
]
