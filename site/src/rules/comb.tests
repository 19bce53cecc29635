import random { Rng }
import vectors { vec3 }
import ./gust { Gust }
import ./helpers { move_in_sight, press_in_sight }
import ./sphere { random_place }

const front = vec3(0.0, 0.0, 1.0)
const right = vec3(1.0, 0.0, 0.0)
const top = vec3(0.0, 1.0, 0.0)

fn comb(edit coat: Coat, from: Vector, to: Vector) -> ignorable Grip {
  var stroke = press_in_sight(coat, from)
  move_in_sight(edit stroke, edit coat, to)
  stroke.grip
}

test "a stroke lays the hair along its path the way that it went" {
  var coat = Coat.groomed(top)
  comb(edit coat, walk(front, right, -0.5), walk(front, right, 0.5))
  for root, place in skin.roots {
    if distance(place, front) < 0.15 { expect coat.hair(root).x > 0.97 }
  }
}

test "no hair changes that's farther than the comb's radius from its path" (seed: u32) {
  var rng = random.new(seed)
  before = Coat.groomed(random_place(edit rng))
  from = if rng.chance(0.5) { before.cowlicks[0].place() } else { random_place(edit rng) }
  to = walk(from, random_place(edit rng), rng.float())
  var coat = copy before
  comb(edit coat, from, to)

  path = List.filled_by(201, i => from.mix(to, F64(i) / 200.0).normalize_or_zero())
  for root, place in skin.roots {
    if coat.angles[root] == before.angles[root] { continue }
    expect path.any(point => distance(point, place) < 0.303)
  }
}

test "a comb that doesn't move changes nothing" {
  var coat = Coat.groomed(front)
  place = each(front, right)
  comb(edit coat, place, place)
  expect coat == Coat.groomed(front)
}

test "a slow stroke does the same as a quick one" {
  var quick = Coat.groomed(top), slow = Coat.groomed(top)
  comb(edit quick, front, walk(front, right, 0.5))
  var stroke = press_in_sight(slow, front)
  for i in 1..=100 {
    move_in_sight(edit stroke, edit slow, walk(front, right, F64(i) * 0.005))
  }

  for root in 0..skin.roots.size { expect quick.hair(root).dot(slow.hair(root)) > 0.9999 }
}

test "combing with the grain raises no cowlick" {
  var coat = Coat.groomed(top)
  comb(edit coat, front, walk(front, right - top, 0.8))
  expect coat.cowlicks.size == 2
}

test "a stroke turns the hair, whether it goes across the grain or straight against it" {
  var across = Coat.groomed(top), against = Coat.groomed(top)
  comb(edit across, walk(front, right + top, 0.5), walk(front, right + top, -0.5))
  comb(edit against, walk(front, right - top, 0.5), walk(front, right - top, -0.5))
  middle = Patch { center: front, radius: 0.15 }
  expect across.grain_in(middle).dot(tangent(front, -right - top)) > 0.97
  expect against.grain_in(middle).dot(tangent(front, top - right)) > 0.97
}

test "scrubbing to and fro raises no cowlick" {
  var coat = Coat.groomed(top)
  var stroke = press_in_sight(coat, walk(front, top - right, 0.5))
  for i in 1..=12 {
    target = vec3(if i % 2 == 1 { 0.4 } else { -0.4 }, 0.36 - 0.06 * F64(i), 1.0)
    move_in_sight(edit stroke, edit coat, target.normalize_or_zero())
  }

  expect coat.cowlicks.size == 2 and coat.grain_in(under_comb(front)).x > 0.97
}

test "a caught whorl follows the comb" (seed: u32) {
  var rng = random.new(seed)
  crown = random_place(edit rng)
  var coat = Coat.groomed(crown)
  target = walk(crown, random_place(edit rng), 1.0)
  grip = comb(edit coat, walk(crown, random_place(edit rng), 0.05), target)
  expect grip is :dragging(:whorl, _)
  expect coat.cowlicks.size == 2 and catchable(coat, target).size == 1
}

test "a gust's pair cancels when either is dragged over the other" (seed: u32) {
  var rng = random.new(seed)
  var coat = Coat.groomed(top)
  var gust = Gust(tangent(top, random_place(edit rng)), edit rng)
  gust.blow(edit coat, 5.0)
  var pair = coat.cowlicks_in(gust.patch())
  rng.shuffle(edit pair)

  expect comb(edit coat, pair[0].place(), walk(pair[0].place(), pair[1].place(), 0.9)) == :spent
  expect coat.cowlicks == Coat.groomed(top).cowlicks
}

test "the last two don't cancel, even when one is dragged onto the other" {
  var coat = Coat.groomed(top)
  var stroke = press_in_sight(coat, top)
  move_in_sight(edit stroke, edit coat, front)
  move_in_sight(edit stroke, edit coat, -top)
  expect coat.cowlicks.size == 2
  expect coat.cowlicks_in(under_comb(-top)).map(cowlick => cowlick.kind) == [:whorl, :whorl]
}
