// The comb, and a ring round the fur that's under it.
import browser
import ../rules/comb { under_comb }
import ../rules/viewpoint { Point, Viewpoint }
import ./shapes { Pen, circle, cream, fill, ink, outline, placed, trace_patch }

pub fn paint_comb(pen: Pen, viewpoint: Viewpoint, point: Point, heading: Point, is_down: Bool) {
  place = viewpoint.place_under(point) else return
  if trace_patch(pen, under_comb(place), viewpoint) {
    outline(pen, "rgb(255 255 255 / {if is_down { 0.7 } else { 0.4 }})", 0.007)
  }

  scale = if is_down { 0.92 } else { 1.0 }
  placed(pen, point, () => paint_teeth(pen), scale: scale, angle: heading.y.atan2(heading.x))
}

// The teeth point the way that the comb is going, and end just behind the pointer.
fn paint_teeth(pen: Pen) {
  pen.begin_path()
  pen.rect(-0.2, -0.229, 0.05, 0.458)
  for tooth in -5..=5 { pen.rect(-0.18, F64(tooth) * 0.044 - 0.009, 0.125, 0.018) }

  outline(pen, ink, 0.016)
  fill(pen, cream)
}

// Shows which cowlick the comb has caught, or would if it were put down.
pub fn paint_catch(pen: Pen, point: Point) {
  circle(pen, point, 0.08)
  fill(pen, "rgb(255 255 255 / 0.75)")
}
