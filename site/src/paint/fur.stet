// Paints the fur in layers, from a dark undercoat up to fine, bright hairs.
import browser
import random
import vectors { vec2 }
import ../rules/coat { Coat }
import ../rules/skin { root_count }
import ../rules/viewpoint { Point, Viewpoint }
import ./locks { Lock, visible_locks }
import ./shapes { Pen, circle, fill, outline }

// A ball that's drawn small needs only the `distant` layer.
pub table Layer | length: F64 | width: F64 | height: F64 | brightness: F64 | strands: Int {
  under         | 0.24        | 0.05       | 0.0         | 0.62            | 1
  middle        | 0.22        | 0.02       | 0.015       | 0.85            | 2
  top           | 0.19        | 0.008      | 0.03        | 1.08            | 2
  distant       | 0.26        | 0.045      | 0.0         | 0.95            | 1
}

const full_coat: List<Layer> = [:under, :middle, :top]

const shade_count = 48
const shades = List.filled_by(shade_count, i => shade(F64(i) / F64(shade_count - 1)))

// No two strands are quite alike. Each number is from -1 to 1.
data Quirk { along: F64, across: F64, slant: F64, size: F64 }

const quirks = List.filled_by(257, i => {
  var rng = random.stream(1, i)
  [along, across, slant, size] = [rng.float(), rng.float(), rng.float(), rng.float()]
  Quirk {
    along: 2.0 * along - 1.0,
    across: 2.0 * across - 1.0,
    slant: 2.0 * slant - 1.0,
    size: 2.0 * size - 1.0,
  }
})

// The fur runs from plum in the shadows, through ginger, to cream.
fn shade(brightness: F64) -> Text {
  hue = -25.0 + 70.0 * brightness.pow(0.8)
  "hsl({hue.to_fixed(0)} {(55.0 + 45.0 * brightness).to_fixed(0)}% {(14.0 + 72.0 * brightness).to_fixed(0)}%)"
}

pub fn paint_fur(pen: Pen, coat: Coat, viewpoint: Viewpoint, layers: [Layer] = full_coat) {
  circle(pen, vec2(0.0, 0.0), 1.0)
  fill(pen, shades[shade_count / 4])

  locks = visible_locks(coat, viewpoint)
  for layer in layers {
    for lock in locks { paint_lock(pen, lock, layer) }
  }
}

fn paint_lock(pen: Pen, lock: Lock, layer: Layer) {
  first = 2 * (lock.root + root_count * Int(layer))
  brightness = lock.brightness() * layer.brightness + 0.04 * quirks[first % quirks.size].size
  pen.fill_style = shades[(brightness * F64(shade_count)).to_int_clamped(0, shade_count - 1)]
  pen.begin_path()
  for strand in first..first + layer.strands {
    trace_strand(pen, lock, layer, quirks[strand % quirks.size])
  }

  pen.fill()
}

// A strand is a curved sliver, whose tip stands up where the fur is ruffled.
fn trace_strand(pen: Pen, lock: Lock, layer: Layer, quirk: Quirk) {
  (up, ahead, left) = (lock.place.xy(), lock.hair.xy(), lock.leftward().xy())
  half = layer.length * (0.5 + 0.12 * quirk.size) * (1.0 - 0.35 * lock.ruffle)
  middle = up * (1.0 + layer.height) + ahead * (0.04 * quirk.along) + left * (0.04 * quirk.across)
  reach = (ahead + left * (0.1 * quirk.slant)) * half
  bow = left * (lock.curl.clamp(-12.0, 12.0) * half * half / 2.0)
  base = middle - reach + bow - up * layer.height
  tip = middle + reach + bow + up * (0.04 + 0.025 * quirk.along + 0.16 * lock.ruffle)
  trace_sliver(pen, base, middle - bow, tip, layer.width)
}

fn trace_sliver(pen: Pen, base: Point, bend: Point, tip: Point, width: F64) {
  side = (tip - base).perpendicular().normalize_or_zero() * width
  pen.move_to(base.x, base.y)
  pen.quadratic_curve_to(bend.x + side.x, bend.y + side.y, tip.x, tip.y)
  pen.quadratic_curve_to(bend.x - side.x, bend.y - side.y, base.x, base.y)
}

// A cowlick as a cruel lens sees it, standing on end.
pub fn paint_tuft(pen: Pen, base: Point, variety: Int) {
  for i in 0..16 {
    quirk = quirks[(16 * variety + i) % quirks.size]
    reach = vec2(1.2 * quirk.across, 0.5 + 0.5 * quirk.along) * (0.5 - 0.01 * F64(i))
    bend = vec2(0.2 * reach.x + 0.1 * quirk.slant, reach.y + 0.5 * reach.x.abs())
    pen.begin_path()
    trace_sliver(pen, base + vec2(0.06 * quirk.across, 0.0), base + bend, base + reach, 0.06)
    outline(pen, shades[3], 0.024)
    fill(pen, shades[shade_count - 31 + 2 * i])
  }
}
