import math { pi }

const front = vec3(0.0, 0.0, 1.0)
const right = vec3(1.0, 0.0, 0.0)
const top = vec3(0.0, 1.0, 0.0)

expect distance(front, front) == 0.0
expect distance(front, right).is_near(pi / 2.0, 1e-12)
expect distance(walk(front, right, pi / 6.0), vec3(0.5, 0.0, 0.75.sqrt())) < 1e-12
expect carry(right, front, right) == -front and carry(top, front, right) == top

test "a walk toward the same place or the opposite one still goes the whole way" {
  expect distance(front, walk(front, front, 0.5)).is_near(0.5, 1e-12)
  expect distance(front, walk(front, -front, 0.5)).is_near(0.5, 1e-12)
}

test "a patch covers just the places within its radius" (seed: u32) {
  var rng = random.new(seed)
  patch = Patch { center: random_place(edit rng), radius: 0.4 }
  toward = random_place(edit rng)
  expect patch.covers(patch.center) and patch.covers(walk(patch.center, toward, 0.399))
  expect not patch.covers(walk(patch.center, toward, 0.401)) and not patch.covers(-patch.center)
}

test "strength fades from the core to the rim" {
  patch = Patch { center: front, radius: 0.4 }
  strengths = [0.1, 0.3, 0.5].map(far => patch.strength_at(walk(front, right, far), core: 0.5))
  expect strengths.map(strength => strength.round_to(6)) == [1.0, 0.5, 0.0]
}

test "a compass reads back an angle, even at a pole" {
  compass = Compass.at(each(front, top, -top))
  expect compass.angle_of(compass.direction(2.0)).is_near(2.0, 1e-12)
}

expect Compass.at(front) == Compass { east: right, north: top }
