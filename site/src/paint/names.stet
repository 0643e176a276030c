// The name tags over the homes and the shops.
import ../rules/grid { Cell }
import ../rules/source { Source }
import ./brush { Brush, cream, tag_height }
import ./scene { Scene }
import ./space { Point, center }

// Sizes of type are in cells, like everything else in the picture.
pub const usual_size = 0.21

const least_type_pixels = 9.5

// This keeps a tag clear of the map's rounded corners.
const margin = 0.15
const gap = 0.03

// The size of type that can be read on a map that's this many pixels wide.
pub fn readable_size(map_pixels: F64) -> F64 {
  max(usual_size, least_type_pixels * space.width / map_pixels)
}

pub fn draw(brush: Brush, scene: Scene) {
  size = scene.name_size
  var placed: List<Frame> = [clock_frame(size)]
  for cell in 0..grid.cell_count {
    :door(source) = scene.village.at(cell) else continue
    is_traced = scene.walk()?.has_traced(source) else false
    (words, color) = if is_traced {
      ("✓ {source.title}", source.color)
    } else {
      ("{source.title}", cream)
    }

    var middle = over_roof(cell, source)
    if size > usual_size {
      wanted = Frame { middle, width: brush.tag_width(words, size), height: tag_height(size) }
      frame = wanted.moved_inside().moved_clear_of(placed)
      placed.push(frame)
      middle = frame.middle
    }

    brush.tag(middle, words, size, color)
  }
}

fn over_roof(cell: Cell, source: Source) -> Point {
  center(cell).moved(0.0, if source.is_home() { -0.8 } else { -0.92 })
}

// The room that a tag takes. One that's enlarged could run off the map, or hide its neighbor's.
data Frame { middle: Point, width: F64, height: F64 }

// On a phone, controls.css writes the time of day over the map's top left corner.
fn clock_frame(size: F64) -> Frame {
  (width, height) = (size * 9.0, size * 1.7)
  Frame { middle: Point { x: width / 2.0, y: height / 2.0 }, width, height }
}

fn Frame.moved_inside(self) -> Frame {
  (across, down) = (@width / 2.0 + margin, @height / 2.0 + margin)
  x = max(across, min(@middle.x, space.width - across))
  y = max(down, min(@middle.y, space.height - down))
  Frame { ..self, middle: Point { x, y } }
}

fn Frame.overlaps(self, other: Frame) -> Bool {
  (@middle.x - other.middle.x).abs() < (@width + other.width) / 2.0
    and (@middle.y - other.middle.y).abs() < (@height + other.height) / 2.0
}

// Moves it up or down, as little as it takes. If the map has no room, it stays.
fn Frame.moved_clear_of(self, others: [Frame]) -> Frame {
  var choices: List<Frame> = [self]
  for other in others {
    for side in [-1.0, 1.0] {
      y = other.middle.y + side * ((@height + other.height) / 2.0 + gap)
      choices.push(Frame { ..self, middle: Point { x: @middle.x, y } }.moved_inside())
    }
  }

  choices.retain(choice => not others.any(other => choice.overlaps(other)))
  choices.min_by(choice => choice.middle.distance_to(@middle).sort_key()) else self
}
