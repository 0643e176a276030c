import ./rules/diary { Chase, Ending }
import ./rules/source { Source }

fn chapter(scent: Source, ending: Ending, paces: Int, carrier: Source = :ada) -> Chapter {
  Chapter {
    chase: Chase { scent, carrier, passed_over: none, paces, story: 0 },
    cell: paces,
    ending,
  }
}

test "only chapters that are in a row, and have the same headline, make one entry" {
  chapters = [
    chapter(:dev, :faded, 2),
    chapter(:dev, :faded, 5, carrier: :bram),
    chapter(:dev, :water, 1),
    chapter(:cora, :water, 3),
    chapter(:dev, :faded, 4),
  ]

  expect of(chapters).map(entry => entry.detail()) == [
    "2 times, 7 paces in all.",
    "1 pace. Ada had carried it.",
    "3 paces. Ada had carried it.",
    "4 paces. Ada had carried it.",
  ]
}

expect of([]).is_empty()
