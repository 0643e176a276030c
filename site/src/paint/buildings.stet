// Whatever stands on a cell. Each is drawn with the cell's center as the origin.
import browser
import ../rules/source { Source }
import ../rules/tile { Tile }
import ./brush { Brush, cream, mix }
import ./space { Point, jitter }

const plaster = "#fbf0d9"
const timber = "#6b4630"

// `lamps` is how brightly the windows are lit, from 0 to 1.
pub fn draw(brush: Brush, tile: Tile, seed: Int, lamps: F64) {
  if tile.is_building() {
    brush.pen.translate(0, 0.18)
    brush.pen.scale(1.1, 1.1)
  }

  match tile {
    :tree => tree(brush, seed)
    :kennel => kennel(brush)
    :door(place) if place.is_home() => home(brush, place, lamps)
    :door(place) => shop(brush, place, lamps)
    else => {}
  }
}

fn tree(brush: Brush, seed: Int) {
  size = 1.0 + jitter(seed, 1) * 0.1
  leaves = mix("#3f8550", "#6c9e3f", jitter(seed, 2).abs())
  brush.shadow(0.33, 0.4)
  brush.box(-0.06, 0.0, 0.12, 0.35, timber, round: 0.04)
  for (lift, radius, color) in [(0.0, 0.27, mix(leaves, "#1d4a38", 0.45)), (0.06, 0.24, leaves)] {
    for (x, y) in [(-0.2, -0.1), (0.2, -0.1), (-0.1, -0.36), (0.12, -0.33), (0.0, -0.1)] {
      brush.dot(x * size - lift / 3.0, y * size - lift, radius * size, color)
    }
  }

  for spot in 0..6 {
    color = if seed % 3 == 0 { "#f9d3e0" } else { mix(leaves, "#e8f5a0", 0.35) }
    brush.dot(jitter(seed, spot + 3) * 0.28, jitter(seed, spot + 9) * 0.22 - 0.27, 0.035, color)
  }
}

fn kennel(brush: Brush) {
  brush.shadow(0.13, 0.38)
  brush.shape([(-0.27, 0.13), (-0.27, -0.22), (0.0, -0.45), (0.27, -0.22), (0.27, 0.13)], "#dba263")
  for y in [-0.15, -0.05, 0.05] { brush.line([(-0.26, y), (0.26, y)], 0.012, "#b57f48") }
  brush.dot(0.0, -0.08, 0.13, "#3d2a20")
  brush.box(-0.13, -0.08, 0.26, 0.21, "#3d2a20")
  brush.line([(-0.34, -0.17), (0.0, -0.47), (0.34, -0.17)], 0.1, "#b8432f")
  brush.box(0.25, 0.12, 0.18, 0.08, "#4b7fc4", round: 0.03)
}

fn window_pane(brush: Brush, x: F64, y: F64, width: F64, lamps: F64) {
  brush.box(x - 0.02, y - 0.02, width + 0.04, 0.2, timber)
  brush.shaded(brush.shade * (1.0 - lamps)).box(x, y, width, 0.16, mix("#b4dbe8", "#ffd76e", lamps))
  brush.line([(x + width / 2.0, y), (x + width / 2.0, y + 0.16)], 0.018, timber)
}

fn home(brush: Brush, resident: Source, lamps: F64) {
  eaves = mix(resident.color, "#3a2440", 0.4)
  brush.shadow(0.16, 0.54)
  brush.box(-0.41, -0.32, 0.82, 0.48, plaster)
  brush.box(0.17, -0.8, 0.13, 0.25, "#b06a50")
  brush.shape(
    [(-0.5, -0.27), (-0.33, -0.68), (0.33, -0.68), (0.5, -0.27)],
    mix(resident.color, eaves, 0.3),
  )
  for (y, reach) in [(-0.55, 0.37), (-0.41, 0.43)] {
    brush.line([(-reach, y), (reach, y)], 0.014, eaves)
  }

  brush.line([(-0.49, -0.27), (0.49, -0.27)], 0.05, eaves)
  brush.box(-0.09, -0.16, 0.18, 0.32, eaves, round: 0.04)
  brush.dot(0.05, 0.02, 0.016, "#ffe08a")
  for x in [-0.33, 0.17] { window_pane(brush, x, -0.14, 0.16, lamps) }
}

fn shop(brush: Brush, place: Source, lamps: F64) {
  brush.shadow(0.16, 0.56)
  if place == :fish_stall { counter(brush) } else { shopfront(brush, place, lamps) }
  for stripe in 0..7 {
    (x, color) = (F64(stripe) * 0.146 - 0.51, if stripe % 2 == 0 { place.color } else { cream })
    brush.shape(
      [(x * 0.88, -0.44), ((x + 0.146) * 0.88, -0.44), (x + 0.146, -0.25), (x, -0.25)],
      color,
    )
    brush.oval(x + 0.073, -0.25, 0.073, 0.055, color)
  }

  brush.oval(0.0, -0.64, 0.29, 0.2, "#4a3328")
  brush.at(Point { x: 0.0, y: -0.64 }, () => emblem(brush, place))
}

fn shopfront(brush: Brush, place: Source, lamps: F64) {
  brush.box(-0.45, -0.66, 0.9, 0.82, mix(plaster, place.color, 0.25))
  brush.box(-0.49, -0.71, 0.98, 0.09, "#a65d43", round: 0.03)
  window_pane(brush, -0.35, -0.11, 0.4, lamps)
  brush.box(0.16, -0.17, 0.2, 0.33, timber)
}

fn counter(brush: Brush) {
  for x in [-0.41, 0.41] { brush.line([(x, -0.3), (x, 0.14)], 0.05, timber) }
  brush.box(-0.44, -0.03, 0.88, 0.19, "#b98553")
  brush.box(-0.46, -0.1, 0.92, 0.11, "#eefaff", round: 0.03)
  for x in [-0.26, 0.0, 0.26] { brush.oval(x, -0.06, 0.1, 0.035, "#6f93ab", tilt: -0.25) }
}

fn emblem(brush: Brush, place: Source) {
  match place {
    :bakery => {
      brush.oval(0.0, 0.0, 0.2, 0.1, place.color, tilt: -0.2)
      for x in [-0.09, 0.0, 0.09] {
        brush.line([(x - 0.02, -0.05), (x + 0.02, 0.02)], 0.028, plaster)
      }
    }
    :fish_stall => {
      brush.oval(-0.04, 0.0, 0.16, 0.085, place.color)
      brush.shape([(0.07, 0.0), (0.2, -0.09), (0.2, 0.09)], place.color)
      brush.dot(-0.12, -0.015, 0.018, "#4a3328")
    }
    :butcher => {
      brush.line([(-0.21, -0.07), (0.0, 0.05), (0.21, -0.07)], 0.025, plaster)
      brush.line([(-0.14, -0.02), (-0.05, 0.035), (0.05, 0.035), (0.14, -0.02)], 0.11, place.color)
    }
    else => {
      brush.shape(
        [(-0.18, 0.1), (-0.18, -0.01), (0.1, -0.12), (0.18, -0.03), (0.18, 0.1)],
        place.color,
      )
      for (x, y) in [(-0.08, 0.04), (0.04, -0.02), (0.11, 0.05)] {
        brush.dot(x, y, 0.027, "#c99a2e")
      }
    }
  }
}
