// Biscuit himself. He's drawn facing right, with his paws at the origin.
import browser
import ./brush { Brush, cream }
import ./space { Point }

const tan = "#d58a3c"
const brown = "#8a4b22"
const black = "#37302f"

pub type Pose = sleeping | waiting | trotting | sniffing | baying | puzzled

// Each angle is in radians, and turns the nose down.
table head_angle(pose: Pose) -> F64 {
  :sniffing => 0.75
  :baying   => -0.95
  :puzzled  => -0.3
  :sleeping => 0.2
  else      => 0.0
}

pub fn draw(brush: Brush, pose: Pose, seconds: F64) {
  brush.shadow(0.0, 0.3)
  if pose == :sleeping {
    brush.pen.translate(0, 0.12 + (seconds * 2.0).sin() * 0.006)
  } else {
    legs(brush, if pose is :trotting | :sniffing { (seconds * 20.0).sin() * 0.06 } else { 0.0 })
  }

  tail(brush, if pose is :sleeping | :puzzled { -1.3 } else { (seconds * 14.0).sin() * 0.35 - 0.2 })
  brush.box(-0.24, -0.3, 0.46, 0.2, cream, round: 0.1)
  brush.box(-0.245, -0.31, 0.4, 0.155, tan, round: 0.075)
  brush.box(-0.17, -0.32, 0.26, 0.125, black, round: 0.055)

  is_low = pose is :sniffing | :sleeping
  neck = if is_low { Point { x: 0.27, y: -0.21 } } else { Point { x: 0.21, y: -0.38 } }
  brush.line([(0.15, -0.24), (neck.x, neck.y)], 0.14, cream)
  brush.line([(0.125, -0.32), (0.22, if is_low { -0.17 } else { -0.25 })], 0.03, "#d63b3b")
  brush.at(neck, () => {
    snuffle = if pose == :sniffing { (seconds * 17.0).sin() * 0.08 } else { 0.0 }
    brush.pen.rotate(head_angle(pose) + snuffle)
    head(brush, pose)
  })
}

fn legs(brush: Brush, swing: F64) {
  for x in [-0.17, 0.13] {
    brush.line([(x + 0.04, -0.16), (x + 0.04 - swing, -0.03)], 0.06, "#ddd2bf")
    brush.line([(x - 0.01, -0.16), (x - 0.01 + swing, -0.02)], 0.065, cream)
  }
}

fn tail(brush: Brush, angle: F64) {
  brush.at(Point { x: -0.21, y: -0.27 }, () => {
    brush.pen.rotate(angle)
    brush.line([(0.0, 0.0), (-0.035, -0.12)], 0.05, brown)
    brush.line([(-0.035, -0.13), (-0.025, -0.2)], 0.045, cream)
  })
}

fn head(brush: Brush, pose: Pose) {
  brush.oval(0.0, 0.0, 0.115, 0.1, tan)
  brush.box(0.04, -0.015, 0.16, 0.1, cream, round: 0.045)
  brush.line([(0.05, -0.08), (0.11, -0.005)], 0.03, cream)
  brush.dot(0.19, 0.01, 0.028, black)
  brush.oval(0.045, -0.022, 0.018, if pose is :sleeping | :baying { 0.005 } else { 0.02 }, black)
  if pose is :waiting | :baying { brush.oval(0.12, 0.095, 0.025, 0.035, "#f0808f") }

  // The ear hangs straight down, whichever way the head is turned.
  brush.at(Point { x: -0.045, y: -0.045 }, () => {
    brush.pen.rotate(0.15 - head_angle(pose))
    brush.oval(0.0, 0.09, 0.06, 0.115, brown)
  })
}
