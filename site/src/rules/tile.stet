// What can stand on a square, and how each kind of ground treats feet and scents.
import ./source { Source }

// - `effort` is how much a resident minds a step on it, when choosing a route.
// - `wear` is how much of each scent that step rubs off their shoes.
// - `fading` is how much strength a trail on it loses at each tick of the clock.
pub table Ground | effort: Size | wear: Size | fading: Size {
  grass          | 5            | 30         | 1
  stone          | 2            | 12         | 4
  water          | 25           | 90         | 1000
}

// Grass holds a trail longer than stone.
claim Ground.grass.fading < Ground.stone.fading

pub type Tile = lawn | cobbles | stream | bridge | tree | kennel | door(Source)

// A doormat holds a scent as well as grass does.
pub fn Tile.ground(self) -> Ground {
  claim if self == :lawn { result == :grass }
  claim (result == :stone) == (self == :cobbles or self == :bridge)
  claim (result == :water) == (self == :stream)

  match self {
    :cobbles | :bridge => :stone
    :stream => :water
    :lawn | :tree | :kennel | :door(_) => :grass
  }
}

pub fn Tile.is_building(self) -> Bool {
  claim result == (self is not :lawn | :cobbles | :stream | :bridge | :tree)

  self is :kennel | :door(_)
}
