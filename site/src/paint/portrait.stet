// A photograph, as its camera saw the coat. The verdict sets the pose and the backdrop.
import browser
import math { pi, tau }
import vectors { vec2 }
import ../rules/photo { Photo, Verdict }
import ../rules/viewpoint { Viewpoint }
import ./face { paint_face }
import ./fur { paint_fur, paint_tuft }
import ./mishaps { Mishap, eye_height, paint_eyes, paint_mishap_backdrop, paint_mouth_and_tie }
import ./shapes {
  Pen, cream, fill, gold, ink, outline, placed, polar, polygon, trace_patch, trace_star,
}

pub const portrait_reach = 1.38

table Eyewear | points: Int | outer: F64 | inner: F64 | frame: Str {
  round       | 12          | 0.23       | 0.23       | cream
  stars       | 5           | 0.33       | 0.21       | gold
  daisies     | 10          | 0.27       | 0.22       | "#ff7bc8"
  diamonds    | 2           | 0.27       | 0.3        | "#66e0ff"
  hexagons    | 3           | 0.25       | 0.25       | "#6ff0b0"
}

// `number` varies the colors and the tilt, so that no two portraits on a sheet are alike. `mishap`
// is the look that it has if it's a disaster.
pub fn paint_portrait(pen: Pen, shot: Photo, number: Int, mishap: Mishap) {
  verdict = shot.rating.verdict
  sway = (2.4 * F64(number)).sin()
  if verdict == :disaster {
    paint_mishap_backdrop(pen, mishap, portrait_reach)
    placed(pen, vec2(0.0, -0.12), angle: 0.6 * sway, () => paint_victim(pen, shot, mishap))
    return
  }

  paint_backdrop(pen, verdict, hue: 150 + number * 77 % 190)
  placed(pen, vec2(0.0, -0.12), angle: 0.25 * sway, () => paint_sitter(pen, shot, number))
  if verdict == :cover { paint_sparkles(pen) }
}

fn paint_backdrop(pen: Pen, verdict: Verdict, hue: Int) {
  pen.fill_style = "hsl({hue} {12 + 22 * verdict.stars}% {28 + 9 * verdict.stars}%)"
  pen.fill_rect(-portrait_reach, -portrait_reach, 2.0 * portrait_reach, 2.0 * portrait_reach)
  if verdict.stars < 2 { return }
  for ray in 0..12 {
    angle = tau * F64(ray) / 12.0
    polygon(pen, [vec2(0.0, 0.0), polar(3.0, angle), polar(3.0, angle + tau / 24.0)])
    fill(pen, "rgb(255 255 255 / 0.2)")
  }
}

fn paint_sitter(pen: Pen, shot: Photo, number: Int) {
  verdict = shot.rating.verdict
  paint_fur(pen, shot.coat, Viewpoint.facing(shot.patch.center))
  paint_face(pen, if verdict == :passable { :poised } else { :pleased }, gaze: vec2(0.0, -1.0))
  if verdict == :cover {
    paint_sunglasses(pen, Eyewear.all[number % Eyewear.all.size])
  }
}

// The eyes are painted last, so that no tuft covers them.
fn paint_victim(pen: Pen, shot: Photo, mishap: Mishap) {
  lens = Viewpoint.facing(shot.patch.center)
  paint_fur(pen, shot.coat, lens)
  paint_mouth_and_tie(pen, mishap)

  // The picture editor has ringed the trouble in red.
  if trace_patch(pen, shot.patch, lens) {
    outline(pen, cream, 0.08)
    outline(pen, "#e0123c", 0.05)
  }

  for cowlick in shot.coat.cowlicks_in(shot.patch) {
    base = lens.see(cowlick.place()).xy()

    // One that's near the face grows away from the eyes, and not up behind them.
    away = base - vec2(0.0, eye_height)
    angle = if away.length() < 0.9 { away.y.atan2(away.x) - pi / 2.0 } else { 0.0 }
    placed(pen, base, angle: angle, () => paint_tuft(pen, vec2(0.0, 0.0), variety: cowlick.cell))
  }

  paint_eyes(pen, mishap)
}

fn paint_sunglasses(pen: Pen, style: Eyewear) {
  for side in [-1.0, 1.0] {
    trace_star(pen, vec2(0.22 * side, 0.96), style.points, style.outer, style.inner)
    fill(pen, ink)
    outline(pen, style.frame, 0.045)
    trace_star(pen, vec2(0.22 * side - 0.06, 1.02), points: 4, outer: 0.08, inner: 0.02)
    fill(pen, "white")
  }
}

fn paint_sparkles(pen: Pen) {
  for (x, y, size) in [(-1.05, 1.0, 0.25), (1.1, 0.85, 0.17), (1.05, -1.05, 0.22)] {
    trace_star(pen, vec2(x, y), points: 4, outer: size, inner: size / 4.0)
    fill(pen, "white")
  }
}
