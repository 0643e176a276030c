// What shows where the beagle has been, and what's on his mind.
import math { tau }
import ../rules/diary { Chapter }
import ./brush { Brush, cream, midnight }
import ./scene { Scene }
import ./space { center }

const amber = "#ffd27a"

pub fn paw_prints(brush: Brush, scene: Scene) {
  walk = scene.walk() else return

  // A pace gets its prints when he takes the next, and the last one of the trot home at breakfast.
  has_trotted = walk.is_over and walk.paces_homeward() > 0
  path = walk.path[..if has_trotted { walk.path.size } else { walk.path.size - 1 }]

  brush.faintly(
    0.55,
    () => for i in 1..path.size {
      for (share, side) in [(0.25, 0.07), (0.75, -0.07)] {
        brush.at(
          center(path[i - 1]).toward(center(path[i]), share).moved(side, 0.38 + side),
          () => {
            brush.dot(0.0, 0.0, 0.03, cream)
            for (x, y) in [(-0.04, -0.03), (0.0, -0.052), (0.04, -0.03)] {
              brush.dot(x, y, 0.015, cream)
            }
          },
        )
      }
    },
  )
}

// It sits high in its cell, clear of the name tag of any building below, and has a rim so that it
// shows against a shop. On a phone, it grows with the tags.
pub fn clue(brush: Brush, scene: Scene) {
  cell = scene.walk()?.clue() else return
  (middle, size) = (center(cell).moved(0.0, -0.25), max(0.28, scene.name_size))
  brush.dot(middle.x, middle.y, size * 0.9, midnight)
  brush.tag(middle, "?", size, amber)
}

pub fn thoughts(brush: Brush, scene: Scene) {
  walk = scene.walk() else return
  overhead = scene.beagle().moved(0.0, -0.6)
  if scene.round.pause is some(progress) and walk.diary.chapters.last() is some(chapter) {
    if progress > 0.0 { ending(brush, chapter, progress) }
  } else if walk.diary.chase is some(chase) and not walk.is_over {
    brush.tag(overhead, "{chase.scent.smell}…", 0.24, chase.scent.color)
  }
}

fn ending(brush: Brush, chapter: Chapter, progress: F64) {
  (middle, color) = (center(chapter.cell), chapter.chase.scent.color)
  :found(points) = chapter.ending else return brush.tag(middle.moved(0.0, -0.7), "?", 0.36, cream)

  reach = 0.5 + progress.sqrt()
  brush.faintly(
    1.0 - progress,
    () => for spark in 0..14 {
      angle = F64(spark) / 14.0 * tau
      brush.dot(middle.x + angle.cos() * reach, middle.y - 0.2 + angle.sin() * reach, 0.08, color)
    },
  )
  brush.tag(middle.moved(0.0, -0.55 - progress * 0.3), "+{points}", 0.42, color)
}
