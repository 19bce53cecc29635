// The ways that Ginger can take a disastrous photo, each with its own backdrop and face.
import browser
import math { pi, tau }
import vectors { vec2 }
import ../rules/photo { Photo }
import ../rules/viewpoint { Point }
import ./face { lipstick, paint_bow_tie, paint_eye }
import ./shapes { Pen, cream, fill, ink, outline, placed, polar, polygon, trace_star }

pub table Mishap | backdrop: Str | pattern: Str {
  scream         | "#5b1a8c"     | "#a64de0"
  tears          | "#16407a"     | "#4f8fe0"
  dizziness      | "#2f6b2a"     | "#8fcf4a"
  fury           | "#6b0f1a"     | "#ffc24b"
  knockout       | "#14161f"     | "#ffe24b"
}

// A sheet's disasters take the looks in turn, so that none comes twice until all have been used.
pub fn mishap_after(earlier: [Photo]) -> Mishap {
  Mishap.all[earlier.count(photo => photo.rating.verdict == :disaster) % Mishap.all.size]
}

// The eyes pop up, above even a scrum's ring.
pub const eye_height = 1.1
const eye_radius = 0.21
const water = "#8fe3ff"

pub fn paint_mishap_backdrop(pen: Pen, mishap: Mishap, reach: F64) {
  pen.fill_style = mishap.backdrop
  pen.fill_rect(-reach, -reach, 2.0 * reach, 2.0 * reach)
  match mishap {
    :scream => {
      trace_star(pen, vec2(0.0, 0.0), points: 14, outer: 2.0, inner: 1.2)
      fill(pen, mishap.pattern)
    }
    :tears => for i in 0..60 {
      drop = vec2(F64(i % 10) * 0.3 - 1.3, F64(i / 10) * 0.5 - 1.3 + F64(i % 3) * 0.15)
      polygon(pen, [drop, drop - vec2(0.06, 0.22)])
      outline(pen, mishap.pattern, 0.04)
    }
    :dizziness => {
      trace_spiral(pen, radius: 2.2, turns: 7.0)
      outline(pen, mishap.pattern, 0.14)
    }
    :fury => {
      polygon(
        pen,
        [vec2(2.0, -2.0), vec2(-2.0, -2.0)] + List.filled_by(15, i => {
          vec2(0.22 * F64(i - 7), if i % 2 == 0 { 0.1 } else { 1.0 + 0.3 * F64(i).sin() })
        }),
      )
      fill(pen, mishap.pattern)
    }
    :knockout => for (x, y) in [(-1.1, 1.1), (1.1, 1.05), (-1.15, -1.1), (1.15, -1.1)] {
      trace_star(pen, vec2(x, y), points: 5, outer: 0.24, inner: 0.1)
      fill(pen, mishap.pattern)
    }
  }
}

pub fn paint_mouth_and_tie(pen: Pen, mishap: Mishap) {
  placed(pen, vec2(0.0, 0.6), () => paint_mouth(pen, mishap))
  placed(pen, vec2(0.0, -0.99), () => paint_bow_tie(pen), angle: 0.3 * F64(Int(mishap) - 2))
}

pub fn paint_eyes(pen: Pen, mishap: Mishap) {
  for side in [-1.0, 1.0] {
    // Each eye is drawn as the right one, and the left is its mirror image.
    placed(pen, vec2(eye_radius * side, eye_height), scale: eye_radius, () => {
      pen.scale(side, 1)
      paint_stricken_eye(pen, mishap)
    })
  }
}

fn paint_stricken_eye(pen: Pen, mishap: Mishap) {
  if mishap == :tears {
    for reach in [3.0, 4.2] { paint_fountain(pen, reach) }
  }

  match mishap {
    :scream => paint_eye(pen, vec2(0.0, 0.0), pupil: 0.14)
    :tears => paint_eye(pen, vec2(0.0, 0.6), pupil: 0.62)
    :fury => {
      paint_eye(pen, vec2(-0.4, -0.6), pupil: 0.3)
      polygon(pen, [vec2(-1.0, 0.0), vec2(1.15, 0.85), vec2(0.9, 1.2), vec2(-0.9, 1.0)])
      fill(pen, ink)
    }
    :dizziness => {
      paint_eye(pen, vec2(0.0, 0.0), pupil: 0.0)
      trace_spiral(pen, radius: 0.82, turns: 2.5)
      outline(pen, ink, 0.15)
    }
    :knockout => {
      paint_eye(pen, vec2(0.0, 0.0), pupil: 0.0)
      for slant in [-0.5, 0.5] {
        polygon(pen, [vec2(-0.5, slant), vec2(0.5, -slant)])
        outline(pen, ink, 0.26)
      }
    }
  }
}

fn paint_fountain(pen: Pen, reach: F64) {
  pen.begin_path()
  pen.move_to(0.6, -0.4)
  pen.quadratic_curve_to(reach, 2.0, reach + 0.8, -2.5)
  outline(pen, ink, 0.6)
  outline(pen, water, 0.45)
}

fn paint_mouth(pen: Pen, mishap: Mishap) {
  match mishap {
    :scream => {
      pen.begin_path()
      pen.ellipse(0, -0.1, 0.17, 0.25, 0, 0, tau)
      fill(pen, ink)
    }
    :tears => {
      pen.begin_path()
      pen.arc(0, -0.15, 0.27, 0, pi)
      pen.close_path()
      fill(pen, ink)
    }
    :dizziness => trace_line(
      pen,
      List.filled_by(25, i => vec2(0.025 * F64(i - 12), 0.06 * (0.8 * F64(i)).sin())),
    )
    :fury => {
      for tooth in -3..3 {
        pen.begin_path()
        pen.rect(0.1 * F64(tooth), -0.1, 0.1, 0.2)
        fill(pen, cream)
        outline(pen, ink, 0.02)
      }

      pen.begin_path()
      pen.rect(-0.32, -0.12, 0.64, 0.24)
    }
    :knockout => {
      trace_line(pen, [vec2(0.08, -0.02), vec2(0.14, -0.26)])
      outline(pen, ink, 0.24)
      outline(pen, "#ff7bc8", 0.2)
      trace_line(pen, [vec2(-0.25, 0.03), vec2(0.27, 0.08)])
    }
  }

  outline(pen, lipstick, 0.07)
}

fn trace_spiral(pen: Pen, radius: F64, turns: F64) {
  trace_line(
    pen,
    List.filled_by(201, i => polar(radius * F64(i) / 200.0, tau * turns * F64(i) / 200.0)),
  )
}

fn trace_line(pen: Pen, points: [Point]) {
  pen.begin_path()
  for point in points { pen.line_to(point.x, point.y) }
}
