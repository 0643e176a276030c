// Where the residents and the beagle are in this frame, and what they're doing.
import browser
import ../rules/grid { Cell }
import ../rules/walk { Walk }
import ./beagle { Pose }
import ./brush { Brush }
import ./resident
import ./scene { Scene }
import ./space { Point, center }

const beagle_size = 1.45

pub fn draw_residents(brush: Brush, scene: Scene, row: Int) {
  for walker in scene.round.day.walkers {
    (from, cell, to) = (walker.previous_cell(), walker.cell(), walker.next_cell())
    if grid.row(cell) != row or not walker.is_out(scene.round.day.tick) { continue }
    is_indoors = from == cell and cell == to
    if is_indoors { continue }

    swing = (scene.ticks() * 2.5).sin()
    brush.at(space.along(from, cell, to, scene.round.stride).moved(0.0, 0.25), () => {
      brush.pen.scale(facing([from, to]) * 1.25, 1.25)
      is_wading = scene.village.at(cell) == :stream
      resident.draw(brush.shaded(scene.night() * 0.25), walker.outing.resident, swing, is_wading)
    })
  }
}

// This is -1 if the path last moved to the left, and otherwise 1.
fn facing(path: [Cell]) -> F64 {
  end = grid.column(path[path.size - 1])
  earlier = path.last_where(cell => grid.column(cell) != end) else return 1.0
  if grid.column(earlier) > end { -1.0 } else { 1.0 }
}

fn pose_in(scene: Scene) -> Pose {
  walk = scene.walk() else return :sleeping
  if walk.is_over or walk.paces() == 0 { return :waiting }
  if scene.round.pause is none {
    return if walk.diary.chase is none { :trotting } else { :sniffing }
  }

  if scene.round.stride < 1.0 { return :sniffing }
  if walk.diary.chapters.last()?.ending is some(:found(_)) { :baying } else { :puzzled }
}

// He counts as being in a row only once he's near its middle, so that he comes round a house from
// behind.
pub fn draw_beagle(brush: Brush, scene: Scene, row: Int) {
  if (scene.beagle().y - space.top_margin - 0.25).floor() != F64(row) { return }

  // Once he's home he faces away from his kennel, or he'd hide it.
  side = if scene.walk() is some(walk) and walk.trot() is not some(:got_home(_)) {
    facing(walk.path)
  } else {
    1.0
  }

  brush.at(scene.beagle().moved(0.0, 0.48), () => {
    brush.pen.scale(side * beagle_size, beagle_size)
    beagle.draw(brush.shaded(scene.night() * 0.3), pose_in(scene), scene.seconds)
  })
}
