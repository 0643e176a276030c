// A village as text: its map, with a letter for each cell, and its errands.
import ./grid { Cell, cell_count }
import ./plan { Plan, usual_plans }
import ./source { Source }
import ./tile { Tile }
import ./village { Village }

const scenery: List<Tile> = [:lawn, :cobbles, :stream, :bridge, :tree, :kennel]
const every_tile = scenery + Source.all.map(source => Tile.door(source))

fn letter_of(tile: Tile) -> u8 {
  match tile {
    :lawn => '.'
    :cobbles => 'o'
    :stream => '~'
    :bridge => 'H'
    :tree => 't'
    :kennel => 'k'
    :door(source) => source.letter
  }
}

pub fn write(village: Village) -> Text {
  var text = ""
  for cell in 0..cell_count { text.push(letter_of(village.at(cell))) }
  text
}

// Line breaks are ignored. Returns none unless the text is a whole map, with a kennel and with no
// building twice. The village has the usual errands.
pub fn parse(text: Str) -> Village? {
  letters = text.replace("\n", "")
  if letters.size != cell_count { return none }

  var village = Village(try Cell.of(try letters.find('k')))
  for cell in 0..cell_count {
    village.put(cell, try every_tile.first_where(tile => letter_of(tile) == letters[cell]))
  }

  if write(village) != letters { return none }
  village
}

// For a sketch that's written in the source.
pub fn drawn(text: Str) -> Village { parse(text) else panic("that isn't a whole village") }

// Only the plans that aren't the usual ones are written. "A16KSx" has Ada leave at 16:00 for the
// bakery and the fish stall.
pub fn write_errands(village: Village) -> Text {
  var text = ""
  for plan in village.plans {
    if usual_plans.has(plan) { continue }
    text.push(plan.resident.letter)
    text.add(plan.hour.zero_pad(2))
    for place in plan.calls { text.push(place.letter) }
    text.push('x')
  }

  text
}

fn source_with(letter: u8) -> Source? { Source.all.first_where(source => source.letter == letter) }

fn parse_plan(text: [u8]) -> Plan? {
  if text.size < 3 { return none }

  var calls = List<Source>()
  for letter in text[3..] { calls.push(try source_with(letter)) }
  Plan { resident: try source_with(text[0]), hour: try text[1..3].utf8()?.to_int(), calls }
}

// Returns none unless the text is just what would be written for errands that can be planned here.
pub fn with_errands(take village: Village, text: Str) -> Village? {
  for part in text.split('x') {
    if not part.is_empty() { village.set_plan(try parse_plan(part)) }
  }

  if write_errands(village) != text { return none }
  village
}

// A link has only letters and digits, since chat apps cut off dots at the end and treat tildes as
// markup. The errands come first, so that a link that's cut short always lacks some of its map.
pub fn write_for_link(village: Village) -> Text {
  write_errands(village) + write(village).replace(".", "g").replace("~", "w")
}

pub fn parse_link(text: Str) -> Village? {
  (errands, map) = match text.cut_last('x') {
    (plans, some(rest)) => ("{plans}x", rest)
    (_, none) => ("", text)
  }

  with_errands(try parse(map.replace("g", ".").replace("w", "~")), errands)
}
