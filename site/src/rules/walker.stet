// A resident partway through the day's outing, and the scents on their shoes.
import ./errands { Outing }
import ./grid { Cell }
import ./source { Source }
import ./trails { Print, Whiff, full_strength }
import ./village { Village }

pub type Walker {
  pub readonly outing: Outing,
  pub readonly steps: Size,
  pub readonly carried: List<Whiff>,
}
  claim @steps < @outing.route.size

// Everyone starts the day with clean shoes.
pub fn Walker.new(outing: Outing) -> Walker { Walker { outing, steps: 0, carried: [] } }

pub fn Walker.cell(self) -> Cell { @outing.route[@steps] }

pub fn Walker.previous_cell(self) -> Cell { @outing.route[max(@steps, 1) - 1] }

pub fn Walker.next_cell(self) -> Cell { @outing.route.get(@steps + 1) else @cell() }

pub fn Walker.is_out(self, tick: Int) -> Bool {
  tick >= @outing.leaves_at and @steps + 1 < @outing.route.size
}

// Whether the part of the route that's been walked so far includes this source's door.
pub spec fn Walker.has_visited(self, village: Village, source: Source) -> Bool {
  any i in 0..=@steps { village.at(@outing.route[i]) == :door(source) }
}

pub spec fn Walker.carries_only_visited(self, village: Village) -> Bool {
  every whiff in @carried { @has_visited(village, whiff.scent) }
}

// Whether they have taken the print's step, and had been at the door of its scent before that.
pub spec fn Walker.has_laid(self, print: Print, village: Village) -> Bool {
  print.carrier == @outing.resident
    and 1 <= print.step <= @steps
    and print.from == @outing.route[print.step - 1]
    and print.cell == @outing.route[print.step]
    and any i in 0..print.step { village.at(@outing.route[i]) == :door(print.scent) }
}

// Nobody skips a part of their route, so they really have been to all that counts as visited.
pub spec fn Walker.is_within_a_step_of(self, before: Walker) -> Bool {
  @outing == before.outing and before.steps <= @steps <= before.steps + 1
}

// The scents on their shoes as they step off a cell. A door makes its own scent fresh again.
spec fn Walker.sets_off_with(self, village: Village, whiff: Whiff) -> Bool {
  is_at_source = village.at(@outing.route[@steps]) == :door(whiff.scent)
  if is_at_source { whiff.strength == 1000 } else { @carried.has(whiff) }
}

// Whether these prints have every scent that outlasts a walker's next step, less what it wears off.
pub spec fn Walker.treads_scents_into(self, prints: [Print], village: Village) -> Bool {
  wear = village.at(@next_cell()).ground().wear
  @next_cell() == @cell() or every whiff: Whiff {
    if @sets_off_with(village, whiff) and whiff.strength > wear {
      any print in prints {
        (print.scent, print.from, print.cell) == (whiff.scent, @cell(), @next_cell())
          and print.strength == whiff.strength - wear
      }
    }
  }
}

// Takes the next step of the route, and returns a print for each scent that it leaves.
pub fn Walker.step(edit self, village: Village) -> List<Print> {
  require @steps + 1 < @outing.route.size
  proved require @carries_only_visited(village)
  claim @carries_only_visited(village)
  claim @steps == old @steps + 1 and @outing == old @outing
  claim every print in result { is_footstep(print, old self, self, village) }
  claim (old self).treads_scents_into(result, village)

  // What they tread into the ground is what stays on their shoes. Standing wears nothing off.
  claim if @cell() != old @cell() {
    @carried == result.map(print => Whiff { scent: print.scent, strength: print.strength })
  } else {
    every whiff: Whiff {
      @sets_off_with(village, whiff) == (old self).sets_off_with(village, whiff)
    }
  }

  from = @cell()
  if village.at(from) is :door(source) {
    @carried.retain(whiff => whiff.scent != source)
    @carried.push(Whiff { scent: source, strength: full_strength })
  }

  prove every whiff: Whiff {
    (old self).sets_off_with(village, whiff) == @carried.has(whiff)
  }

  @steps += 1
  (cell, to, carrier) = (@cell(), @next_cell(), @outing.resident)
  if cell == from { return [] }

  ground = village.at(cell).ground()
  @carried = worn(@carried, ground.wear)
  @carried.map(whiff => Print {
    scent: whiff.scent,
    carrier,
    step: @steps,
    from,
    cell,
    to,
    ground,
    strength: whiff.strength,
  })
}

fn worn(carried: [Whiff], wear: Size) -> List<Whiff> {
  claim every whiff in result {
    whiff.strength > 0 and any before in carried {
      before.scent == whiff.scent and whiff.strength == before.strength - wear
    }
  }

  claim every whiff in carried {
    whiff.strength <= wear or result.has(Whiff { ..whiff, strength: whiff.strength - wear })
  }

  lasting = carried.filter(whiff => whiff.strength > wear)
  lasting.map(whiff => Whiff { ..whiff, strength: whiff.strength - wear })
}

// Whether the print records the step that a walker has just taken, having already been where its
// scent comes from. It's as strong as that scent was on their shoes, less what the step wore off.
pub spec fn is_footstep(print: Print, before: Walker, after: Walker, village: Village) -> Bool {
  print.from == before.outing.route[before.steps]
    and print.cell == after.outing.route[after.steps]
    and print.from != print.cell
    and print.to == after.next_cell()
    and print.carrier == before.outing.resident
    and print.step == after.steps
    and before.has_visited(village, print.scent)
    and print.ground == village.at(print.cell).ground()
    and print.strength > 0
    and any whiff: Whiff {
      before.sets_off_with(village, whiff)
        and (print.scent, print.strength) == (whiff.scent, whiff.strength - print.ground.wear)
    }
}
