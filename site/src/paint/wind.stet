// Streaks of air that sweep over the fur where a gust is blowing.
import browser
import math { pi }
import ../rules/gust { Gust }
import ../rules/sphere { walk }
import ../rules/viewpoint { Viewpoint }
import ./shapes { Pen, outline }

pub fn paint_gust(pen: Pen, gust: Gust, viewpoint: Viewpoint) {
  opacity = 0.9 * (pi * gust.progress).sin()
  for lane in -2..=2 {
    trace_streak(pen, gust, viewpoint, F64(lane))
    outline(pen, "rgb(235 250 255 / {opacity.to_fixed(2)})", 0.014)
  }
}

fn trace_streak(pen: Pen, gust: Gust, viewpoint: Viewpoint, lane: F64) {
  sideways = gust.center.cross(gust.heading)
  pen.begin_path()
  for i in 0..20 {
    along = 1.6 * gust.progress - 1.2 + 0.04 * F64(i) + 0.15 * (2.0 * lane).sin()
    across = 0.16 * lane + 0.035 * (9.0 * along + lane).sin()
    seen = viewpoint.see(walk(walk(gust.center, gust.heading, along), sideways, across)) * 1.15
    if seen.z > 0.0 { pen.line_to(seen.x, seen.y) }
  }
}
