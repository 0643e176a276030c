// The diary as it's shown, where chapters in a row with the same headline make one entry.
import ./rules/diary { Chapter }
import ./words

pub data Entry { chapters: List<Chapter> } where chapters.size > 0

pub fn Entry.first(self) -> Chapter { @chapters[0] }

pub fn Entry.headline(self) -> Text { words.headline(@first()) }

spec fn points_in(chapters: [Chapter]) -> Int { chapters.sum(chapter => chapter.points()) }

pub fn Entry.points(self) -> Int {
  claim result == points_in(@chapters)

  @chapters.sum(chapter => if chapter.ending is :found(points) { points } else { 0 })
}

pub fn Entry.detail(self) -> Text {
  if @chapters.size == 1 { return words.detail(@first()) }
  "{@chapters.size} times, {@chapters.sum(chapter => chapter.chase.paces)} paces in all."
}

pub fn of(chapters: [Chapter]) -> List<Entry> {
  // Every chapter is told once, in its order and under its own headline.
  claim result.flat_map(entry => entry.chapters) == chapters
  claim every entry in result {
    every chapter in entry.chapters { words.headline(chapter) == entry.headline() }
  }

  // The diary doesn't repeat itself, and loses no points.
  claim every i in 1..result.size { result[i - 1].headline() != result[i].headline() }
  claim result.sum(entry => points_in(entry.chapters)) == points_in(chapters)

  var entries = List<Entry>()
  for at, chapter in chapters {
    invariant entries.flat_map(entry => entry.chapters) == chapters[..at]
    invariant entries.sum(entry => points_in(entry.chapters)) == points_in(chapters[..at])

    if entries.last()?.headline() == words.headline(chapter) {
      entries[entries.size - 1].chapters.push(chapter)
    } else {
      entries.push(Entry { chapters: [chapter] })
    }
  }

  entries
}
