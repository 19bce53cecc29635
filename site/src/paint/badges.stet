// Marks each cowlick: a whorl with a round plus, and a parting with a diamond minus.
import browser
import math { pi }
import vectors { vec2 }
import ../rules/coat { Coat }
import ../rules/cowlicks { Kind }
import ../rules/viewpoint { Viewpoint }
import ./shapes { Pen, circle, fill, ink, outline, placed }

pub table color_of(kind: Kind) -> Str {
  :whorl   => "#d9b3ff"
  :parting => "#66e0ff"
}

pub fn paint_badges(pen: Pen, coat: Coat, viewpoint: Viewpoint, radius: F64) {
  for cowlick in coat.cowlicks {
    seen = viewpoint.see(cowlick.place())
    if seen.z < 0.0 { continue }
    placed(pen, seen.xy(), () => paint_badge(pen, cowlick.kind), scale: radius)
  }
}

fn paint_badge(pen: Pen, kind: Kind) {
  pen.begin_path()
  match kind {
    :whorl => circle(pen, vec2(0.0, 0.0), 1.0)
    :parting =>
      placed(pen, vec2(0.0, 0.0), () => pen.rect(-0.88, -0.88, 1.76, 1.76), angle: pi / 4.0)
  }

  fill(pen, color_of(kind))
  outline(pen, ink, 0.22)

  pen.fill_style = ink
  pen.fill_rect(-0.5, -0.12, 1.0, 0.24)
  if kind == :whorl { pen.fill_rect(-0.12, -0.5, 0.24, 1.0) }
}
