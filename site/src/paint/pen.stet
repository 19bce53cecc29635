// Helpers for drawing in the stage's units, in which the ball's radius is 1 and y runs up.
import browser
import math { tau }
import ../rules/viewpoint { Point }

pub type Pen = CanvasRenderingContext2D

pub const ink = "#1b1230"

// Wipes a square canvas, and makes it show from `-reach` to `reach` each way.
pub fn begin_picture(pen: Pen, reach: F64) {
  half = F64(pen.canvas.width) / 2.0
  pen.set_transform(half / reach, 0, 0, -half / reach, half, half)
  pen.clear_rect(-reach, -reach, 2.0 * reach, 2.0 * reach)
  pen.line_cap = :round
  pen.line_join = :round
}

pub fn circle(pen: Pen, center: Point, radius: F64) {
  pen.begin_path()
  pen.arc(center.x, center.y, radius, 0, tau)
}
