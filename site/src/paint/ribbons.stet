// The trails, as ribbons. Each scent keeps to its own lane, and is wider where it's stronger.
import browser
import ../rules/grid
import ../rules/source { Source }
import ../rules/trails { Print, full_strength }
import ./brush { Brush, midnight, mix }
import ./scene { Scene }
import ./space { Point, center }

const samples_per_cell = 6.0

// An unbroken run of one resident's prints of one scent.
data Ribbon { scent: Source, prints: List<Print> }

data Sample { point: Point, width: F64 }

fn ribbons_of(prints: [Print]) -> List<Ribbon> {
  var ribbons = List<Ribbon>()
  var previous: Print? = none
  for print in prints.sorted_by(print => (Int(print.scent), Int(print.carrier))) {
    if print.strength == 0 { continue }
    if not (previous is some(before) and follows_on(print, before)) {
      ribbons.push(Ribbon { scent: print.scent, prints: [] })
    }

    ribbons[ribbons.size - 1].prints.push(print)
    previous = print
  }

  ribbons
}

fn follows_on(print: Print, before: Print) -> Bool {
  (print.scent, print.carrier) == (before.scent, before.carrier)
    and (print.from, print.cell) == (before.cell, before.to)
}

pub fn draw(brush: Brush, scene: Scene) {
  lanes = scene.round.day.village.sources()
  for ribbon in ribbons_of(scene.round.day.trails_shown_on(scene.village).prints) {
    if scene.spotlight is some(scent) and scent != ribbon.scent { continue }
    lane = lanes.find(ribbon.scent) else panic("a scent comes from a place in the village")
    offset = (F64(lane) - F64(lanes.size - 1) / 2.0) * min(0.17, 0.72 / F64(lanes.size))
    paint(brush, samples_of(scene, ribbon, offset), ribbon.scent.color)
  }
}

// Distances are in cells from the edge of the first print's cell.
fn samples_of(scene: Scene, ribbon: Ribbon, offset: F64) -> List<Sample> {
  (first, last) = (ribbon.prints[0], ribbon.prints[ribbon.prints.size - 1])
  start = if scene.village.at(first.from) == :door(ribbon.scent) { -0.5 } else { 0.0 }
  end = F64(ribbon.prints.size - 1) + share_laid(scene, last)
  count = ((end - start) * samples_per_cell).ceil().to_int() else panic("a ribbon has a length")

  // The twists keep their places along the carrier's route. If they moved with the clock, or as a
  // part of the trail faded away, the ribbon would widen here and there with no footstep.
  seed = Int(first.scent) * Source.all.size + Int(first.carrier)

  List.filled_by(count + 1, step => {
    distance = min(start + F64(step) / samples_per_cell, end)
    phase = (F64(first.step) + distance) * 2.1 + F64(seed) * 2.4
    sway = phase + scene.seconds * 1.1
    (middle, strength) = ribbon.at(distance)
    spread = offset * spread_at(scene, middle)
    point = middle.moved(spread + sway.sin() * 0.05, spread + (sway * 0.8).cos() * 0.05)

    twist = 0.74 + 0.26 * (phase * 1.3).sin()
    taper = min(1.0, min(distance - start, end - distance) * 3.0 + 0.1)
    body = 0.035 + 0.2 * F64(strength) / F64(full_strength)
    Sample { point, width: body * twist * taper * (0.72 + 0.28 * scene.nose_at(point)) }
  })
}

fn Ribbon.at(self, distance: F64) -> (Point, Int) {
  index = distance.floor().to_int_clamped(0, @prints.size - 1)
  print = @prints[index]
  if distance < 0.0 {
    return (center(print.from).toward(center(print.cell), distance + 0.5), print.strength)
  }

  (space.along(print.from, print.cell, print.to, distance - F64(index)), print.strength)
}

// The lanes draw together near a door, so that every ribbon goes in at it.
fn spread_at(scene: Scene, point: Point) -> F64 {
  cell = space.cell_under(point.x / space.width, point.y / space.height) else return 1.0
  doors = (grid.neighbors(cell) + [cell]).filter(near => scene.village.at(near) is :door(_))
  nearest = doors.map(door => center(door).distance_to(point)).min() else return 1.0
  min(1.0, 0.15 + nearest * 0.75)
}

// A ribbon that's still being laid reaches only as far as its carrier's feet.
fn share_laid(scene: Scene, print: Print) -> F64 {
  day = scene.round.day
  is_underfoot = day.walkers.any(
    walker => walker.outing.resident == print.carrier
      and walker.is_out(day.tick)
      and (walker.previous_cell(), walker.cell()) == (print.from, print.cell)
  )
  if is_underfoot { scene.round.stride } else { 1.0 }
}

fn paint(brush: Brush, samples: [Sample], color: Str) {
  brush.faintly(0.09, () => band(brush, samples, -1.5, 1.5, color))
  brush.faintly(0.3, () => band(brush, samples, -0.68, 0.68, midnight))
  band(brush, samples, -0.5, 0.5, color)
  band(brush, samples, 0.22, 0.5, mix(color, "#ffffff", 0.45))
}

// Fills a strip along the ribbon. Its edges are given in widths from the ribbon's middle.
fn band(brush: Brush, samples: [Sample], left: F64, right: F64, color: Str) {
  brush.pen.begin_path()
  for i in 0..samples.size { trace_edge(brush, samples, i, left) }
  for i in reverse 0..samples.size { trace_edge(brush, samples, i, right) }
  brush.fill(color)
}

fn trace_edge(brush: Brush, samples: [Sample], i: Int, side: F64) {
  (behind, ahead) = (samples[max(i - 1, 0)].point, samples[min(i + 1, samples.size - 1)].point)
  reach = side * samples[i].width / max(behind.distance_to(ahead), 0.001)
  edge = samples[i].point.moved((behind.y - ahead.y) * reach, (ahead.x - behind.x) * reach)
  brush.pen.line_to(edge.x, edge.y)
}
