// A canvas that's measured in CSS pixels, and the few shapes that all the pictures are made of.
import browser
import math { tau }
import ../rules/vector { Vector }
import ./color { Color }

pub data Surface { pen: CanvasRenderingContext2D, width: F64, height: F64 }

// Clears the canvas, and gives it one pixel for each of the screen's.
pub fn Surface.of(canvas: HTMLCanvasElement) -> Surface? {
  pen = try canvas.get_context("2d")
  (width, height) = (F64(canvas.client_width), F64(canvas.client_height))
  if width < 1.0 or height < 1.0 { return none }

  ratio = window.device_pixel_ratio
  (columns, rows) = ((width * ratio).to_int_clamped(), (height * ratio).to_int_clamped())
  if canvas.width != columns { canvas.width = columns }
  if canvas.height != rows { canvas.height = rows }
  pen.set_transform(ratio, 0, 0, ratio, 0, 0)
  pen.clear_rect(0, 0, width, height)
  pen.line_cap = :round
  pen.line_join = :round
  Surface { pen, width, height }
}

pub fn Surface.size(self) -> Vector { Vector(@width, @height) }

// Draws with the origin moved to `at`, turned clockwise by `angle` and enlarged by `scale`.
pub fn Surface.place(self, at: Vector, scale: F64, angle: F64, draw: fn()) {
  @pen.save()
  @pen.translate(at.x, at.y)
  @pen.rotate(angle)
  @pen.scale(scale, scale)
  draw()
  @pen.restore()
}

// Draws everywhere but in a circle.
pub fn Surface.avoiding(self, at: Vector, radius: F64, draw: fn()) {
  @pen.save()
  @trace_circle(at, radius)
  @pen.rect(0, 0, @width, @height)
  @pen.clip(CanvasFillRule.evenodd)
  draw()
  @pen.restore()
}

pub fn Surface.box(self, x: F64, y: F64, width: F64, height: F64, color: Color) {
  @pen.fill_style = color.css()
  @pen.fill_rect(x, y, width, height)
}

// Fills the whole width between two heights, shading evenly through the colors from the top down.
pub fn Surface.wash(self, top: F64, bottom: F64, colors: [Color]) {
  shading = @pen.create_linear_gradient(0, top, 0, bottom)
  for i, color in colors {
    shading.add_color_stop(F64(i) / F64(colors.size - 1), color.css())
  }

  @pen.fill_style = shading
  @pen.fill_rect(0, top, @width, bottom - top)
}

pub fn Surface.disc(self, at: Vector, radius: F64, color: Color) {
  @pen.fill_style = color.css()
  @trace_circle(at, radius)
  @pen.fill()
}

pub fn Surface.ring(
  self,
  at: Vector,
  radius: F64,
  color: Color,
  width: F64 = 1.0,
  dash: F64 = 0.0,
) {
  @trace_circle(at, radius)
  @stroke(color, width, dash)
}

pub fn Surface.glow(self, at: Vector, radius: F64, color: Color) {
  shading = @pen.create_radial_gradient(at.x, at.y, 0, at.x, at.y, radius)
  for stop in [0.0, 0.2, 0.4, 0.7, 1.0] {
    shading.add_color_stop(stop, color.faded((1.0 - stop).pow(2.5)).css())
  }

  @pen.fill_style = shading
  @trace_circle(at, radius)
  @pen.fill()
}

pub fn Surface.line(self, points: [Vector], color: Color, width: F64 = 1.0, dash: F64 = 0.0) {
  @trace_line(points)
  @stroke(color, width, dash)
}

pub fn Surface.polygon(self, points: [Vector], color: Color) {
  @pen.fill_style = color.css()
  @trace_line(points)
  @pen.fill()
}

pub fn Surface.arrow(self, points: [Vector], color: Color) {
  [.., before, tip] = points else return
  @line(points, color, width: 2.5)
  @place(
    tip,
    1.0,
    (tip - before).angle(),
    () => @polygon([Vector(7.0, 0.0), Vector(-5.0, 5.5), Vector(-5.0, -5.5)], color),
  )
}

pub fn Surface.label(self, text: Str, at: Vector, color: Color) {
  @pen.font = "500 12px system-ui, sans-serif"
  @pen.text_align = :center
  @pen.text_baseline = :middle
  @pen.fill_style = color.css()
  @pen.fill_text(text, at.x, at.y)
}

fn Surface.trace_circle(self, at: Vector, radius: F64) {
  @pen.begin_path()
  @pen.arc(at.x, at.y, radius, 0, tau)
}

fn Surface.trace_line(self, points: [Vector]) {
  @pen.begin_path()
  for point in points { @pen.line_to(point.x, point.y) }
}

fn Surface.stroke(self, color: Color, width: F64, dash: F64) {
  @pen.stroke_style = color.css()
  @pen.line_width = width
  @pen.set_line_dash([dash, dash * 1.6])
  @pen.stroke()
}
