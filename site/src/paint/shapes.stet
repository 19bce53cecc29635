// Helpers for drawing in the stage's units, in which the ball's radius is 1 and y runs up.
import browser
import math { pi, tau }
import vectors { vec2 }
import ../rules/sphere { Patch }
import ../rules/viewpoint { Point, Viewpoint }

pub type Pen = CanvasRenderingContext2D

// How far the stage extends from the middle of the ball.
pub const stage_reach = 1.55

// The point that's `x` and `y` pixels from the top left corner of a stage of this size.
pub fn point_at_pixel(x: F64, y: F64, width: F64, height: F64) -> Point {
  vec2(2.0 * x / width - 1.0, 1.0 - 2.0 * y / height) * stage_reach
}

pub const ink = "#151226"
pub const cream = "#fff6e5"
pub const gold = "#ffc24b"

// Wipes a square canvas, and makes it show from `-reach` to `reach` each way.
pub fn begin_picture(pen: Pen, reach: F64) {
  half = F64(pen.canvas.width) / 2.0
  pen.set_transform(half / reach, 0, 0, -half / reach, half, half)
  pen.clear_rect(-reach, -reach, 2.0 * reach, 2.0 * reach)
  pen.line_cap = :round
  pen.line_join = :round
}

pub fn circle(pen: Pen, center: Point, radius: F64) {
  pen.begin_path()
  pen.arc(center.x, center.y, radius, 0, tau)
}

pub fn polygon(pen: Pen, corners: [Point]) {
  pen.begin_path()
  for corner in corners { pen.line_to(corner.x, corner.y) }
  pen.close_path()
}

pub fn fill(pen: Pen, color: Str) {
  pen.fill_style = color
  pen.fill()
}

pub fn outline(pen: Pen, color: Str, width: F64) {
  pen.stroke_style = color
  pen.line_width = width
  pen.stroke()
}

// Runs `paint` with the origin moved to `point`, and then puts the pen back as it was.
pub fn placed(pen: Pen, point: Point, paint: fn(), scale: F64 = 1.0, angle: F64 = 0.0) {
  pen.save()
  pen.translate(point.x, point.y)
  pen.rotate(angle)
  pen.scale(scale, scale)
  paint()
  pen.restore()
}

// Browsers round tiny font sizes, so this writes at an ordinary one and scales it down.
pub fn label(pen: Pen, text: Str, center: Point, size: F64, color: Str) {
  placed(pen, center, scale: size / 20.0, () => {
    pen.scale(1, -1)
    pen.font = "bold 20px system-ui, sans-serif"
    pen.text_align = :center
    pen.fill_style = color
    pen.fill_text(text, 0, 7)
  })
}

// Traces the part of a patch that's on the near side, and returns false if none of it is.
pub fn trace_patch(pen: Pen, patch: Patch, viewpoint: Viewpoint) -> Bool {
  corners = viewpoint.outline_of(patch)
  if corners.is_empty() { return false }
  polygon(pen, corners)
  true
}

pub fn trace_star(pen: Pen, center: Point, points: Int, outer: F64, inner: F64) {
  polygon(pen, List.filled_by(2 * points, i => {
    center + polar(if i % 2 == 0 { outer } else { inner }, pi / 2.0 + pi * F64(i) / F64(points))
  }))
}

pub fn polar(radius: F64, angle: F64) -> Point { vec2(angle.cos(), angle.sin()) * radius }
