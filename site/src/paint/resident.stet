// A resident out on errands, in a coat the color of their roof.
import ../rules/source { Source }
import ./brush { Brush, mix }

const skins = ["#f3c9a5", "#8d5a3b", "#e0a878", "#b97b50", "#f7d7bd", "#6f452d"]
const hairs = ["#d8d4dc", "#2b2022", "#b2482a", "#2b2022", "#e3b952", "#3f2c22"]

pub fn draw(brush: Brush, who: Source, swing: F64, is_wading: Bool) {
  looks = source.homes.find(who) else panic("only residents go out")
  if is_wading {
    brush.faintly(0.6, () => brush.oval(0.0, -0.09, 0.22 + swing * 0.02, 0.07, "#e8f8ff"))
  } else {
    brush.shadow(0.0, 0.16)
    for side in [-1.0, 1.0] {
      brush.line([(side * 0.03, -0.14), (side * (0.03 + swing * 0.06), -0.01)], 0.055, "#43343c")
    }
  }

  brush.shape([(-0.06, -0.37), (0.06, -0.37), (0.11, -0.14), (-0.11, -0.14)], who.color)
  brush.stroke(0.035, mix(who.color, "#3a2440", 0.35))
  brush.dot(-0.015, -0.485, 0.1, hairs[looks])
  brush.dot(0.02, -0.455, 0.082, skins[looks])
  brush.dot(0.06, -0.465, 0.012, "#2b2022")
  brush.line([(0.08, -0.19), (0.14, -0.28), (0.2, -0.19)], 0.018, "#8a5a2b")
  brush.box(0.06, -0.2, 0.16, 0.1, "#c8924f", round: 0.03)
}
