// The cameras that stand round the ball, and the patches that they've marked on it.
import browser
import math { pi, tau }
import vectors { vec2 }
import ../rules/photo { Verdict }
import ../rules/shoot { Camera }
import ../rules/sphere { Patch, walk }
import ../rules/staging { icon_opacity, icon_radius }
import ../rules/viewpoint { Point, Viewpoint }
import ./shapes {
  Pen, circle, cream, fill, gold, ink, label, outline, placed, polygon, trace_patch,
}

pub table verdict_color(verdict: Verdict) -> Str {
  :disaster            => "#ff7b8e"
  :passable or :lovely => "#ffe680"
  :cover               => "#6ff0b0"
}

pub fn paint_camera(
  pen: Pen,
  camera: Camera,
  point: Point,
  viewpoint: Viewpoint,
  color: Str,
  time_left: F64,
) {
  countdown = camera.fires - camera.arrives
  entrance = ((countdown - time_left) / 0.3).clamp(0.1, 1.0)

  pen.global_alpha = icon_opacity(camera.patch, viewpoint)
  placed(pen, point, scale: icon_radius * entrance, () => {
    paint_dial(pen, time_left / countdown, color)
    paint_body(pen, camera.booking.number())
  })

  pen.global_alpha = 1
}

// A beam ends at its patch, or at the edge of the ball if the patch is behind that.
pub fn paint_beam(pen: Pen, from: Point, patch: Patch, viewpoint: Viewpoint) {
  to = viewpoint.point_toward(patch.center)
  depth = viewpoint.see(patch.center).z
  spread = from.perpendicular() * (0.7 * min(patch.radius, 0.5) * (1.0 + min(depth, 0.0)))
  light = pen.create_linear_gradient(from.x, from.y, to.x, to.y)
  light.add_color_stop(0, "rgb(255 250 220 / 0.45)")
  light.add_color_stop(1, "rgb(255 250 220 / 0)")
  polygon(pen, [from, to + spread, to - spread])
  pen.fill_style = light
  pen.global_alpha = icon_opacity(patch, viewpoint)
  pen.fill()
  pen.global_alpha = 1
}

fn paint_dial(pen: Pen, share_left: F64, color: Str) {
  circle(pen, vec2(0.0, 0.0), 1.0)
  fill(pen, ink)
  outline(pen, "#4a4670", 0.13)
  pen.begin_path()
  pen.arc(0, 0, 1, pi / 2.0, pi / 2.0 + tau * share_left)
  outline(pen, color, 0.13)
}

fn paint_body(pen: Pen, number: Int) {
  pen.begin_path()
  pen.rect(-0.6, -0.42, 1.2, 0.72)
  pen.rect(-0.2, 0.3, 0.4, 0.16)
  fill(pen, cream)
  outline(pen, cream, 0.12)
  circle(pen, vec2(0.48, 0.5), 0.15)
  fill(pen, gold)
  circle(pen, vec2(0.0, -0.05), 0.36)
  fill(pen, ink)
  label(pen, "{number}", vec2(0.0, -0.05), 0.44, cream)
}

// `weight` thickens the line, for a ball that's drawn small.
pub fn paint_patch(pen: Pen, patch: Patch, viewpoint: Viewpoint, color: Str, weight: F64) {
  if not trace_patch(pen, patch, viewpoint) { return }
  outline(pen, ink, 0.036 * weight)
  outline(pen, color, 0.02 * weight)
}

pub fn paint_glow(pen: Pen, patch: Patch, viewpoint: Viewpoint) {
  if trace_patch(pen, patch, viewpoint) { fill(pen, "rgb(255 255 255 / 0.08)") }
}

// Tints whatever is outside all of the patches.
pub fn paint_blind_spots(pen: Pen, patches: [Patch], viewpoint: Viewpoint) {
  pen.save()
  for patch in patches {
    if not trace_patch(pen, patch, viewpoint) { continue }
    pen.rect(-2, -2, 4, 4)
    pen.clip(:evenodd)
  }

  // It stops just short of the ball's edge, where a patch's outline cuts corners.
  circle(pen, vec2(0.0, 0.0), 0.99)
  fill(pen, "rgb(20 90 255 / 0.42)")
  pen.restore()
}

pub fn paint_number(pen: Pen, number: Int, point: Point, radius: F64, color: Str) {
  circle(pen, point, radius)
  fill(pen, color)
  outline(pen, ink, 0.13 * radius)
  label(pen, "{number}", point, 1.25 * radius, ink)
}

// The tag hangs from the top of a patch.
pub fn paint_tag(pen: Pen, patch: Patch, viewpoint: Viewpoint, color: Str, text: Str) {
  seen = viewpoint.see(walk(patch.center, viewpoint.top, patch.radius + 0.03))
  if seen.z < 0.2 { return }
  pen.begin_path()
  pen.move_to(seen.x - 0.17, seen.y)
  pen.line_to(seen.x + 0.17, seen.y)
  outline(pen, ink, 0.136)
  outline(pen, color, 0.12)
  label(pen, text, seen.xy(), 0.078, ink)
}

// `age` runs from 0 to 1.
pub fn paint_flash(pen: Pen, patch: Patch, viewpoint: Viewpoint, age: F64) {
  center = viewpoint.point_toward(patch.center)
  radius = 1.5 - center.length()
  glare = pen.create_radial_gradient(center.x, center.y, 0, center.x, center.y, radius)
  glare.add_color_stop(0.2, "rgb(255 255 255 / {(0.9 * (1.0 - age)).to_fixed(2)})")
  glare.add_color_stop(1, "rgb(255 255 255 / 0)")
  circle(pen, center, radius)
  pen.fill_style = glare
  pen.fill()
}
