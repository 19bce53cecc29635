// The star's face and bow tie. They stay toward the audience while the coat turns under them.
import browser
import math { pi }
import vectors { vec2 }
import ../rules/viewpoint { Point }
import ./shapes { Pen, circle, cream, fill, gold, ink, outline, placed, polygon }

pub const lipstick = "#c2185b"
const eye_shadow = "#8e5bd6"

// `lids` is how far the eyes are shut, from 0 to 1. `smile` and `gape` shape the mouth.
pub table Mood | lids: F64 | pupil: F64 | brow: F64 | smile: F64 | gape: F64 {
  poised       | 0.42      | 0.42       | 0.0       | 0.07       | 0.0
  pleased      | 0.22      | 0.48       | 0.12      | 0.01       | 0.19
  worried      | 0.12      | 0.33       | 0.45      | -0.06      | 0.0
  aghast       | 0.0       | 0.2        | 0.6       | -0.15      | 0.24
}

// `gaze` is the point on the stage that the eyes look at.
pub fn paint_face(pen: Pen, mood: Mood, gaze: Point, is_blinking: Bool = false) {
  placed(pen, vec2(0.0, 0.66), () => paint_mouth(pen, mood))
  for side in [-1.0, 1.0] {
    center = vec2(0.175 * side, 0.95)
    look = (gaze - center).normalize_or_zero()
    placed(pen, center, scale: 0.17, () => {
      paint_eye(pen, look, mood.pupil)
      paint_lid(pen, side, if is_blinking { 0.85 } else { mood.lids })
      placed(pen, vec2(0.15 * side, 1.3), () => paint_brow(pen), angle: -side * mood.brow)
    })
  }

  placed(pen, vec2(0.0, -0.99), () => paint_bow_tie(pen))
}

pub fn paint_eye(pen: Pen, look: Point, pupil: F64) {
  circle(pen, vec2(0.0, 0.0), 1.0)
  fill(pen, "white")
  outline(pen, ink, 0.08)

  center = look * (0.85 - pupil)
  circle(pen, center, pupil)
  fill(pen, ink)
  circle(pen, center + vec2(-0.35, 0.35) * pupil, 0.28 * pupil)
  fill(pen, "white")
}

fn paint_lid(pen: Pen, side: F64, closed: F64) {
  edge = (1.0 - 2.0 * closed).asin()
  pen.begin_path()
  pen.arc(0, 0, 1, edge, pi - edge)
  pen.close_path()
  fill(pen, eye_shadow)

  for lash in 0..3 {
    angle = edge.clamp(-0.4, 0.5) + 0.22 * F64(lash)
    pen.move_to(side * angle.cos(), angle.sin())
    pen.line_to(side * angle.cos() * 1.3, angle.sin() * 1.3 + 0.08)
  }

  outline(pen, ink, 0.1)
}

fn paint_brow(pen: Pen) {
  pen.begin_path()
  pen.move_to(-0.55, -0.08)
  pen.quadratic_curve_to(0, 0.25, 0.55, -0.08)
  outline(pen, "#f58a3c", 0.2)
}

fn paint_mouth(pen: Pen, mood: Mood) {
  pen.begin_path()
  pen.move_to(-0.15, 0)
  pen.quadratic_curve_to(0, -mood.smile, 0.15, 0)
  pen.quadratic_curve_to(0, -mood.smile - mood.gape, -0.15, 0)
  fill(pen, if mood == :pleased { cream } else { ink })
  outline(pen, lipstick, if mood.gape == 0.0 { 0.06 } else { 0.035 })
  outline(pen, "#5c0a2e", 0.01)
}

pub fn paint_bow_tie(pen: Pen) {
  for side in [-1.0, 1.0] {
    polygon(pen, [vec2(0.0, 0.0), vec2(0.24 * side, 0.11), vec2(0.24 * side, -0.11)])
    fill(pen, eye_shadow)
    outline(pen, ink, 0.016)
  }

  circle(pen, vec2(0.0, 0.0), 0.05)
  fill(pen, gold)
  outline(pen, ink, 0.016)
}

// The velvet stool that the star sits on.
pub fn paint_stool(pen: Pen) {
  paint_disk(pen, -1.25, 0.92, "rgb(10 8 24 / 0.35)")
  paint_disk(pen, -1.22, 0.72, gold)
  paint_disk(pen, -1.19, 0.72, "#6b1238")
  pen.fill_rect(-0.72, -1.19, 1.44, 0.17)
  paint_disk(pen, -1.02, 0.72, "#a31d4f")
  paint_disk(pen, -1.01, 0.55, "#6b1238")
}

fn paint_disk(pen: Pen, height: F64, radius: F64, color: Str) {
  placed(pen, vec2(0.0, height), () => {
    pen.scale(1, 0.2)
    circle(pen, vec2(0.0, 0.0), radius)
  })

  fill(pen, color)
}
