// Whole strokes on untidy fur, judged against the pointer's own track and not the comb's stops.
import math { tau }
import random { Rng }
import vectors { vec2 }
import ./coat { Coat }
import ./helpers { arc, move_in_sight, press_in_sight, windswept }
import ./skin { skin }
import ./sphere { Vector, random_place }
import ./viewpoint { Viewpoint }

// A drag fades toward the comb's rim, where its turn can round to nothing.
const least_reach = 0.25

// Half of the strokes begin on a cowlick.
fn starting_place(coat: Coat, edit rng: Rng) -> Vector {
  if rng.chance(0.5) { return random_place(edit rng) }
  coat.cowlicks[rng.below(coat.cowlicks.size)].place()
}

// Four straight legs with a corner of any sharpness between them. Each leg is 120 places.
fn zigzag(start: Vector, edit rng: Rng) -> List<Vector> {
  var track: List<Vector> = [start], corner = start
  for _ in 0..4 {
    next = (corner + random_place(edit rng) * 0.5).normalize_or_zero()
    for i in 1..=120 {
      track.push(corner.mix(next, F64(i) / 120.0).normalize_or_zero())
    }

    corner = next
  }

  track
}

// Combs along a track, of which the stroke is told one place in each `stride`.
fn combed_along(before: Coat, track: [Vector], stride: Int) -> Coat {
  var coat = copy before
  var stroke = press_in_sight(coat, track[0])
  for i in 0..track.size by stride {
    move_in_sight(edit stroke, edit coat, track[i])
    expect arc(stroke.place, track[i]) < 0.0301
  }

  coat
}

// How far from the track the farthest hair is that has changed.
fn reach(before: Coat, after: Coat, track: [Vector]) -> F64 {
  var farthest = 0.0
  for root, place in skin.roots {
    if after.angles[root] == before.angles[root] { continue }
    var nearest = F64.infinity()
    for point in track { nearest = min(nearest, arc(point, place)) }
    farthest = max(farthest, nearest)
  }

  farthest
}

test "a zigzag in short hops changes hair across the comb's width, and no farther" (seed: u32) {
  var rng = random.new(seed)
  before = windswept(edit rng)
  track = zigzag(starting_place(before, edit rng), edit rng)
  expect least_reach < reach(before, combed_along(before, track, stride: 4), track) < 0.303
}

test "a zigzag in long moves cuts its corners by less than a step" (seed: u32) {
  var rng = random.new(seed)
  before = windswept(edit rng)
  track = zigzag(starting_place(before, edit rng), edit rng)
  expect least_reach < reach(before, combed_along(before, track, stride: 120), track) < 0.33
}

test "turning the ball under the comb changes only the hair that passes under it" (seed: u32) {
  var rng = random.new(seed)
  before = windswept(edit rng)
  var viewpoint = Viewpoint.facing(starting_place(before, edit rng))
  point = if rng.chance(0.5) { vec2(0.0, 0.0) } else { vec2(0.6, -0.8) * rng.float() }
  var track = List<Vector>()
  for _ in 0..4 {
    angle = tau * rng.float()
    for _ in 0..120 {
      track.push(viewpoint.place_under(point) else panic("that's on the ball"))
      viewpoint = viewpoint.turned(vec2(angle.cos(), angle.sin()) * 0.004)
    }
  }

  expect least_reach < reach(before, combed_along(before, track, stride: 5), track) < 0.303
}
