// Flat shapes in flat colors, which all of the picture is made from.
import browser
import math { tau }
import ../rules/grid { Cell }
import ./space { Point, center }

pub const midnight = "#17132f"
pub const cream = "#fffaf0"

// `shade` mixes midnight into every color, from 0 for none to 1 for nothing else.
pub data Brush { pen: CanvasRenderingContext2D, shade: F64 = 0.0 }

// A brush for this canvas, whose origin is its top left corner. A canvas that the browser has lost
// and given back is like a new one, blank and not to scale, so `begin` is called now and each time
// that happens.
pub fn Brush.on(
  canvas: HTMLCanvasElement,
  width: F64,
  height: F64,
  pixels_per_unit: F64,
  begin: later nonblocking fn(Brush),
) -> Brush? {
  canvas.width = try (width * pixels_per_unit).to_int()
  canvas.height = try (height * pixels_per_unit).to_int()
  brush = Brush { pen: try canvas.get_context("2d") }
  brush.set_scale(pixels_per_unit)
  begin(brush)
  canvas.on_contextrestored(_ => {
    brush.set_scale(pixels_per_unit)
    begin(brush)
  })

  brush
}

fn Brush.set_scale(self, pixels_per_unit: F64) {
  @pen.set_transform(pixels_per_unit, 0, 0, pixels_per_unit, 0, 0)
}

// Both colors are written as "#rrggbb", and so is the result.
pub fn mix(color: Str, other: Str, share: F64) -> Text {
  var mixed = "#"
  for at in [1, 3, 5] {
    level = channel(color, at) * (1.0 - share) + channel(other, at) * share
    mixed.add(level.round().to_int_clamped(0, 255).hex(2))
  }

  mixed
}

fn channel(color: Str, at: Int) -> F64 {
  F64(color[at..at + 2].parse_digits(16) else panic("a color is written in hex"))
}

expect mix("#000000", "#ff8040", 0.25) == "#402010"

pub fn Brush.shaded(self, shade: F64) -> Brush { Brush { pen: @pen, shade } }

fn Brush.tint(self, color: Str) -> Text {
  if @shade == 0.0 { color } else { mix(color, midnight, @shade) }
}

// Draws with `point` as the origin. Whatever `draw` sets on the pen is undone afterward.
pub fn Brush.at(self, point: Point, draw: fn()) {
  @pen.save()
  @pen.translate(point.x, point.y)
  draw()
  @pen.restore()
}

pub fn Brush.faintly(self, opacity: F64, draw: fn()) {
  before = @pen.global_alpha
  @pen.global_alpha = before * opacity.clamp(0.0, 1.0)
  draw()
  @pen.global_alpha = before
}

// Draws everywhere but on these cells.
pub fn Brush.around(self, cells: [Cell], draw: fn()) {
  @pen.save()
  @pen.begin_path()
  @pen.rect(0, 0, space.width, space.height)
  for cell in cells { @pen.rect(center(cell).x - 0.5, center(cell).y - 0.5, 1, 1) }
  @pen.clip(:evenodd)
  draw()
  @pen.restore()
}

pub fn Brush.fill(self, color: Str) {
  @pen.fill_style = @tint(color)
  @pen.fill()
}

pub fn Brush.stroke(self, width: F64, color: Str) {
  @pen.stroke_style = @tint(color)
  @pen.line_width = width
  @pen.line_cap = :round
  @pen.line_join = :round
  @pen.stroke()
}

pub fn Brush.oval(self, x: F64, y: F64, across: F64, down: F64, color: Str, tilt: F64 = 0.0) {
  @pen.begin_path()
  @pen.ellipse(x, y, across, down, tilt, 0, tau)
  @fill(color)
}

pub fn Brush.dot(self, x: F64, y: F64, radius: F64, color: Str) {
  @oval(x, y, radius, radius, color)
}

pub fn Brush.box(self, x: F64, y: F64, width: F64, height: F64, color: Str, round: F64 = 0.015) {
  @pen.begin_path()
  @pen.round_rect(x, y, width, height, [round])
  @fill(color)
}

pub fn Brush.trace(self, corners: [(F64, F64)]) {
  @pen.begin_path()
  for (x, y) in corners { @pen.line_to(x, y) }
}

pub fn Brush.shape(self, corners: [(F64, F64)], color: Str) {
  @trace(corners)
  @fill(color)
}

pub fn Brush.line(self, corners: [(F64, F64)], width: F64, color: Str) {
  @trace(corners)
  @stroke(width, color)
}

pub fn Brush.shadow(self, y: F64, across: F64) {
  @faintly(0.2, () => @oval(0.03, y, across, across * 0.28, midnight))
}

pub fn Brush.glow(self, point: Point, radius: F64, color: Str) {
  light = @pen.create_radial_gradient(point.x, point.y, 0, point.x, point.y, radius)
  light.add_color_stop(0, color)
  light.add_color_stop(0.55, "{color}40")
  light.add_color_stop(1, "{color}00")
  @pen.fill_style = light
  @pen.fill_rect(point.x - radius, point.y - radius, radius * 2.0, radius * 2.0)
}

const tag_font = "600 20px system-ui, sans-serif"

pub fn tag_height(size: F64) -> F64 { size * 29.0 / 20.0 }

pub fn Brush.tag_width(self, words: Str, size: F64) -> F64 {
  @pen.font = tag_font
  (@pen.measure_text(words).width + 18.0) * (size / 20.0)
}

// Words on a rounded tag. They're set large and scaled down, since browsers enlarge tiny fonts.
pub fn Brush.tag(self, point: Point, words: Str, size: F64, color: Str) {
  @at(point, () => {
    @pen.scale(size / 20.0, size / 20.0)
    @pen.font = tag_font
    @pen.text_align = :center
    @pen.text_baseline = :middle
    width = @tag_width(words, 20.0)
    @box(-width / 2.0, -15.0, width, tag_height(20.0), color, round: 14.0)
    @pen.fill_style = midnight
    @pen.fill_text(words, 0, 0.5)
  })
}
