// The light of the hour, and the shower that starts each day.
import browser
import math { pi }
import ../rules/round { shower_ticks }
import ./brush { Brush, midnight }
import ./scene { Scene, nose_fringe }
import ./space { jitter }

fn wash(brush: Brush, color: Str, opacity: F64) {
  if opacity <= 0.0 { return }
  brush.faintly(opacity, () => brush.box(0.0, 0.0, space.width, space.height, color, round: 0.0))
}

// This covers only the ground. What stands on it is shaded as it's drawn, so that lamps can shine.
pub fn darkness(brush: Brush, scene: Scene) {
  wash(brush, midnight, scene.night() * 0.6)
  if scene.nose_radius <= 0.0 { return }

  (middle, outer) = (scene.beagle(), scene.nose_radius)
  inner = max(0.0, outer - nose_fringe)
  veil = brush.pen.create_radial_gradient(middle.x, middle.y, inner, middle.x, middle.y, outer)
  veil.add_color_stop(0, "rgb(22 6 66 / {0.82 * scene.nose_at(middle)})")
  veil.add_color_stop(1, "rgb(22 6 66 / 0)")
  brush.pen.fill_style = veil
  brush.pen.fill_rect(middle.x - outer, middle.y - outer, outer * 2.0, outer * 2.0)
}

pub fn sky(brush: Brush, scene: Scene) {
  hours_from_low_sun = min((scene.hour() - 18.5).abs(), (scene.hour() - 29.0).abs())
  wash(brush, "#ff9a4d", 0.16 - hours_from_low_sun * 0.16)
  if scene.round.day.tick < shower_ticks { shower(brush, scene.ticks() / F64(shower_ticks)) }
}

fn shower(brush: Brush, progress: F64) {
  brush.faintly((progress * pi).sin(), () => {
    wash(brush, "#41597d", 0.3)
    for drop in 0..140 {
      y = (jitter(drop, 1).abs() + progress * 1.6) % 1.0 * space.height
      x = jitter(drop, 2).abs() * (space.width + 3.0) - y * 0.25
      brush.line([(x, y), (x - 0.08, y + 0.32)], 0.022, "#e8f8ff")
    }
  })
}
