import math { pi }
import ./helpers { arc, windswept }
import ./photo { rate }
import ./sphere { Compass, walk }

fn count_pairs(patches: [Patch], apart: F64) -> Int {
  ends =
    patches.sum(one => patches.count(other => arc(one.center, other.center).is_near(apart, 1e-6)))
  ends / 2
}

test "three share a corner, four make a belt, and each has a face of its own" (seed: u32) {
  (size, neighbors, opposites) = each((3, 3, 0), (4, 4, 2), (5, 8, 2), (6, 12, 3))
  var rng = random.new(seed)
  patches = aim_scrum(size, edit rng)
  expect count_pairs(patches, pi / 2.0) == neighbors and count_pairs(patches, pi) == opposites
}

test "a face with no camera has room for a circle of half a radian" (seed: u32) {
  (size, spots) = each((3, 2), (4, 2), (5, 1), (6, 0))
  var rng = random.new(seed)
  patches = aim_scrum(size, edit rng)
  axis = patches[0].center.cross(patches[1].center)
  hiding_places = [axis, -axis, -patches[0].center].filter(center => {
    circle = List.filled_by(63, i => walk(center, Compass.at(center).direction(0.1 * F64(i)), 0.5))
    (circle + [center]).all(place => patches.all(patch => arc(place, patch.center) > patch.radius))
  })

  expect hiding_places.size == spots
}

test "six patches leave no place uncovered, and one of their photos fails" (seed: u32) {
  var rng = random.new(seed)
  patches = aim_scrum(6, edit rng)
  corner = (patches[0].center + patches[1].center + patches[2].center).normalize_or_zero()
  places = List.filled_by(100, _ => random_place(edit rng)) + [corner]
  expect places.all(place => patches.any(patch => arc(place, patch.center) < patch.radius))
  coat = windswept(edit rng)
  expect patches.any(patch => rate(coat, patch).verdict == :disaster)
}

test "the cube is turned any way at all" {
  var rng = random.new(1)
  scrums = List.filled_by(400, _ => aim_scrum(3, edit rng))
  for face in 0..3 {
    var total = Vector.zero()
    for patches in scrums { total += patches[face].center }
    expect total.length() / 400.0 < 0.15
  }
}
