// A village as text, with a letter for each cell.
import ./grid { Cell, cell_count }
import ./source { Source }
import ./tile { Tile }
import ./village { Village }

const scenery: List<Tile> = [:lawn, :cobbles, :stream, :bridge, :tree, :kennel]
const every_tile = scenery + Source.all.map(source => Tile.door(source))

fn letter_of(tile: Tile) -> u8 {
  match tile {
    :lawn => '.'
    :cobbles => 'o'
    :stream => '~'
    :bridge => 'H'
    :tree => 't'
    :kennel => 'k'
    :door(source) => source.letter
  }
}

pub fn write(village: Village) -> Text {
  var text = ""
  for cell in 0..cell_count { text.push(letter_of(village.at(cell))) }
  text
}

// Line breaks are ignored. Returns none unless the text is a whole village, with a kennel and with
// no building twice.
pub fn parse(text: Str) -> Village? {
  letters = text.replace("\n", "")
  if letters.size != cell_count { return none }

  var village = Village(try Cell.of(try letters.find('k')))
  for cell in 0..cell_count {
    village.put(cell, try every_tile.first_where(tile => letter_of(tile) == letters[cell]))
  }

  if write(village) != letters { return none }
  village
}

// For a sketch that's written in the source.
pub fn drawn(text: Str) -> Village { parse(text) else panic("that isn't a whole village") }

// A link has only letters, since chat apps cut off dots at the end and treat tildes as markup.
pub fn write_for_link(village: Village) -> Text {
  write(village).replace(".", "g").replace("~", "w")
}

pub fn parse_link(text: Str) -> Village? { parse(text.replace("g", ".").replace("w", "~")) }
