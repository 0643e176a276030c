// A day of errands and the night after it, a tick at a time.
import ./clock
import ./errands
import ./grid { Cell }
import ./trails { Print, Trails }
import ./village { Village }
import ./walker { Walker, is_footstep }

pub type Day {
  pub readonly village: Village,
  pub readonly tick: Int,
  pub readonly walkers: List<Walker>,
  pub readonly trails: Trails,
}
  claim 0 <= @tick <= clock.dawn
  // Everyone waits at home until they're due to leave, and then takes a step at every tick.
  claim every walker in @walkers {
    walker.steps == max(0, min(@tick - walker.outing.leaves_at, walker.outing.route.size - 1))
  }
  // A resident carries only scents from places already visited that day.
  claim every walker in @walkers { walker.carries_only_visited(@village) }
  // Each print fades by the ground that it's really on, and none is in a stream.
  claim every print in @trails.prints {
    print.ground == @village.at(print.cell).ground() and @village.at(print.cell) != :stream
  }
  // No trail lies about who went where.
  claim every print in @trails.prints {
    any w in 0..@walkers.size { @walkers[w].has_laid(print, @village) }
  }
  // Whatever else a day comes to do, it can't strengthen a trail without a new footstep.
  claim every method except [dig_up] { @has_aged_from(old self) }

// A shower after breakfast has rinsed the village, so the day starts with no trails.
pub fn Day.new(village: Village) -> Day {
  claim result.village == village and result.tick == 0 and result.trails.prints.is_empty()
  claim every walker in result.walkers { walker.steps == 0 and walker.carried.is_empty() }
  claim result.walkers.map(walker => walker.outing) == errands.plan_outings(village)

  walkers = errands.plan_outings(village).map(outing => Walker(outing))
  Day { village, tick: 0, walkers, trails: Trails() }
}

pub fn Day.is_over(self) -> Bool { @tick >= clock.dawn }

pub fn Day.is_anyone_out(self) -> Bool { @walkers.any(walker => walker.is_out(@tick)) }

// Trails never strengthen without a new footstep.
pub fn Day.advance(edit self) {
  require not @is_over()
  spec earlier = old @trails.prints
  claim @tick == old @tick + 1 and @village == old @village

  // The prints that were there all fade.
  claim @trails.prints.size >= earlier.size
  claim every i in 0..earlier.size { @trails.prints[i] == earlier[i].faded() }

  // Everyone keeps to their route, a step at a time.
  claim @walkers.size == old @walkers.size
  claim every w in 0..@walkers.size { @walkers[w].is_within_a_step_of((old @walkers)[w]) }

  // A new print is under someone who has just stepped there, and points to the cell that they left.
  claim every i in earlier.size..@trails.prints.size {
    any w in 0..@walkers.size {
      is_footstep(@trails.prints[i], (old @walkers)[w], @walkers[w], @village)
    }
  }

  // Anyone who's out takes a step, and leaves their scents there unless it's into a stream.
  claim every w, walker in old @walkers {
    if walker.is_out(old @tick) {
      @walkers[w].steps == walker.steps + 1
        and (@village.at(walker.next_cell()) == :stream
          or walker.treads_scents_into(@trails.prints, @village))
    }
  }

  fresh = step_all(edit @walkers, @village, @tick)
  @trails.fade()
  @trails.add(fresh)
  @tick += 1
}

fn step_all(edit walkers: List<Walker>, village: Village, tick: Int) -> List<Print> {
  proved require every walker in walkers { walker.carries_only_visited(village) }
  claim every walker in walkers { walker.carries_only_visited(village) }
  claim walkers.size == old walkers.size
  claim every w in 0..walkers.size { walkers[w].is_within_a_step_of((old walkers)[w]) }
  claim every print in result {
    any w in 0..walkers.size { is_footstep(print, (old walkers)[w], walkers[w], village) }
  }

  claim every w, walker in old walkers {
    if walker.is_out(tick) {
      walkers[w].steps == walker.steps + 1 and walker.treads_scents_into(result, village)
    }
  }

  claim every w, walker in old walkers { walker.is_out(tick) or walkers[w].steps == walker.steps }

  var prints = List<Print>()
  for i in 0..walkers.size {
    if walkers[i].is_out(tick) { prints.append(walkers[i].step(village)) }
  }

  prints
}

// Whether the earlier day's prints are all here, and have faded for every tick since, and any other
// is from a step that has been taken since.
pub spec fn Day.has_aged_from(self, earlier: Day) -> Bool {
  @village == earlier.village
    and @tick >= earlier.tick
    and @trails.prints.size >= earlier.trails.prints.size
    and (every i, print in earlier.trails.prints {
      @trails.prints[i].has_faded_from(print, @tick - earlier.tick)
    })
    and @walkers.size == earlier.walkers.size
    and (every w, walker in earlier.walkers {
      @walkers[w].outing == walker.outing and @walkers[w].steps >= walker.steps
    })
    and every i in earlier.trails.prints.size..@trails.prints.size {
      any w in 0..@walkers.size {
        @trails.prints[i].carrier == earlier.walkers[w].outing.resident
          and earlier.walkers[w].steps < @trails.prints[i].step <= @walkers[w].steps
      }
    }
}

pub fn Day.finish(edit self) {
  claim terminates
  claim @tick == clock.dawn

  while not @is_over() { @advance() }
}

// The trails to show on a map that may have changed since this day. A cell that differs has none.
pub fn Day.trails_shown_on(self, map: Village) -> Trails {
  claim result.prints
    == @trails.prints.filter(print => map.at(print.cell) == @village.at(print.cell))

  // No stream smells, even one that's still being dug.
  claim every print in result.prints { map.at(print.cell) != :stream }

  @trails.only_on(cell => map.at(cell) == @village.at(cell))
}

pub fn Day.dig_up(edit self, cell: Cell) {
  claim @trails.prints == (old @trails.prints).filter(print => print.cell != cell)
  claim @village == old @village and @tick == old @tick and @walkers == old @walkers

  @trails.wipe(cell)
}
