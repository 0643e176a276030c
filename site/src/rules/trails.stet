// The scent that feet leave on the ground.
import ./grid { Cell }
import ./source { Source }
import ./tile { Ground }

pub const full_strength = 1000

pub type Strength = Int where 0 <= it <= full_strength

// What one footstep left of one scent. The carrier came to `cell` from `from`, and went on to `to`.
// `step` is how far along their route that was.
pub data Print {
  scent: Source,
  carrier: Source,
  step: Size,
  from: Cell,
  cell: Cell,
  to: Cell,
  ground: Ground,
  strength: Strength,
}

// The same print, one tick later.
pub fn Print.faded(self) -> Print {
  claim result.has_faded_from(self, 1)
  claim result.strength < @strength or result.strength == 0

  Print { ..self, strength: max(0, @strength - @ground.fading) }
}

pub spec fn Print.has_faded_from(self, earlier: Print, ticks: Int) -> Bool {
  self == Print { ..earlier, strength: @strength }
    and @strength == max(0, earlier.strength - @ground.fading * ticks)
}

// A print on grass that's at least as strong as one on stone is the stronger after any number of
// ticks, until the one on stone is gone. `faded` and a Day both say how a print has aged by
// `has_faded_from`.
pub proof fn grass_stays_ahead(
  on_grass: Print,
  on_stone: Print,
  grass_later: Print,
  stone_later: Print,
  ticks: Int,
) {
  require on_grass.ground == :grass and on_stone.ground == :stone
  require on_grass.strength >= on_stone.strength and ticks > 0
  require grass_later.has_faded_from(on_grass, ticks)
    and stone_later.has_faded_from(on_stone, ticks)
  claim stone_later.strength == 0 or grass_later.strength > stone_later.strength
}

// The prints are in the order that they were made. One that has faded away stays, with no strength.
pub type Trails { pub readonly prints: List<Print> }
  // Water breaks a trail.
  claim every print in @prints { print.ground != :water }

pub fn Trails.new() -> Trails { Trails { prints: [] } }

pub fn Trails.add(edit self, prints: [Print]) {
  @prints.append(prints.filter(print => print.ground != :water))
}

pub fn Trails.fade(edit self) {
  claim @prints == (old @prints).map(print => print.faded())

  @prints = @prints.map(print => print.faded())
}

// Takes the scent out of a cell that has been dug up.
pub fn Trails.wipe(edit self, cell: Cell) {
  claim @prints == (old @prints).filter(print => print.cell != cell)

  @prints.retain(print => print.cell != cell)
}

pub fn Trails.only_on(self, is_wanted: fn(Cell) -> Bool) -> Trails {
  Trails { prints: @prints.filter(print => is_wanted(print.cell)) }
}

pub data Whiff { key scent: Source, strength: Strength }

// What can be smelled on a cell, strongest first. A scent is as strong as its strongest print.
pub fn Trails.sniff(self, cell: Cell) -> List<Whiff> {
  claim every whiff in result {
    whiff.strength > 0 and any print in @prints {
      (print.cell, print.scent, print.strength) == (cell, whiff.scent, whiff.strength)
    }
  }

  claim every print in @prints {
    if print.cell == cell and print.strength > 0 {
      any whiff in result {
        whiff.scent == print.scent and whiff.strength >= print.strength
      }
    }
  }

  here = @prints.filter(print => print.cell == cell and print.strength > 0)
  whiffs = Source.all.filter_map(scent => {
    strongest = try here.filter(print => print.scent == scent).max_by(print => print.strength)
    some(Whiff { scent, strength: strongest.strength })
  })

  whiffs.sorted_by(whiff => -whiff.strength)
}
