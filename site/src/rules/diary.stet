// What the beagle's diary tells of each trail that he follows, and of how it ended.
import ./grid { Cell }
import ./nose { Nose, stretch_of }
import ./source { Source }
import ./trails { Print }

// The story that he's in the middle of. It goes on even if he turns off after a stronger scent.
// `passed_over` is the last scent that led another way at a fork, and was the weaker.
pub data Chase { scent: Source, carrier: Source, passed_over: Source?, paces: Int, story: Int }

pub type Ending = found(points: Int) | water | faded | gave_up

pub data Chapter { chase: Chase, cell: Cell, ending: Ending }

pub spec fn Chapter.points(self) -> Int {
  if @ending is :found(points) { points } else { 0 }
}

pub type Diary {
  pub readonly chapters: List<Chapter> = [],
  pub readonly chase: Chase? = none,
  pub readonly scents_taken_up: Set<Source> = Set(),
}

pub fn Diary.new() -> Diary { Diary {} }

// Adds the pace that he's about to take along this lead, and returns the chase so far.
pub fn Diary.add_pace(edit self, nose: Nose, lead: Print) -> Chase {
  rivals =
    nose.leads_at(lead.cell).filter(other => other.scent != lead.scent and other.from != lead.from)
  var passed_over = rivals.max_by(rival => rival.strength)?.scent
  if passed_over is none and @chase is some(chase) and chase.scent == lead.scent {
    passed_over = chase.passed_over
  }

  paces = (@chase?.paces else 0) + 1
  story = (@chase?.story else 0) + nose.trails.sniff(lead.cell).size
  chase = Chase { scent: lead.scent, carrier: lead.carrier, passed_over, paces, story }
  @chase = chase
  @scents_taken_up.add(lead.scent)
  chase
}

// After losing a scent he often goes back over what's left of it, which isn't worth a chapter.
pub fn Diary.end_chase(edit self, chase: Chase, cell: Cell, ending: Ending) {
  is_old_news = ending == :gave_up and @chapters.any(chapter => chapter.chase.scent == chase.scent)
  if not is_old_news { @chapters.push(Chapter { chase, cell, ending }) }
  @chase = none
}

pub fn why_lost(nose: Nose, cell: Cell, scent: Source) -> Ending {
  proved require nose.village.at(cell) != :door(scent)
  proved require every print in nose.trails.prints {
    not can_smell(print, cell, scent)
      or nose.village.at(print.from) == :stream
      or nose.followed.has(stretch_of(print))
  }

  claim bears_out(nose, cell, scent, result)

  left = nose.trails.prints.filter(
    print => print.cell == cell and print.scent == scent and print.strength > 0
  )
  if left.any(print => nose.village.at(print.from) == :stream) { return :water }
  if left.is_empty() { :faded } else { :gave_up }
}

spec fn can_smell(print: Print, cell: Cell, scent: Source) -> Bool {
  print.cell == cell and print.scent == scent and print.strength > 0
}

// Whether this is a true account of why he stops following a scent on this cell.
spec fn bears_out(nose: Nose, cell: Cell, scent: Source, ending: Ending) -> Bool {
  prints = nose.trails.prints
  is_found = nose.village.at(cell) == :door(scent)
  is_left = any print in prints { can_smell(print, cell, scent) }
  is_from_water = any print in prints {
    can_smell(print, cell, scent) and nose.village.at(print.from) == :stream
  }

  match ending {
    :found(_) => is_found
    :water => not is_found and is_from_water
    :faded => not is_found and not is_left
    :gave_up => not is_found and is_left and not is_from_water and every print in prints {
      not can_smell(print, cell, scent) or nose.followed.has(stretch_of(print))
    }
  }
}

// After a pace along this scent to this cell, the diary gains a true chapter if he has found its
// source or lost its trail. It leaves out only giving up on a scent that it has already told of.
pub spec fn Diary.is_kept_up(self, before: Diary, nose: Nose, cell: Cell, scent: Source) -> Bool {
  is_found = nose.village.at(cell) == :door(scent)
  goes_on = any print in nose.trails.prints {
    print.scent == scent and nose.could_follow(cell, print)
  }

  is_told = any chapter in before.chapters { chapter.chase.scent == scent }
  if not is_found and (goes_on or (is_told and bears_out(nose, cell, scent, :gave_up))) {
    return @chapters == before.chapters
  }

  @chapters.last() is some(latest)
    and @chapters == before.chapters + [latest]
    and (latest.chase.scent, latest.cell) == (scent, cell)
    and bears_out(nose, cell, scent, latest.ending)
}
