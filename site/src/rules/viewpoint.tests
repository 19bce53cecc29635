import random
import vectors { vec2 }
import ./helpers { arc }
import ./sphere { distance, random_place }

test "the place under a point is seen at that point" (seed: u32) {
  var rng = random.new(seed)
  viewpoint = Viewpoint.facing(random_place(edit rng))
  place = viewpoint.place_under(vec2(0.48, -0.64)) else panic("that's on the ball")
  expect distance(viewpoint.see(place), vec3(0.48, -0.64, 0.6)) < 1e-9
  expect viewpoint.place_under(vec2(0.8, 0.61)) is none
}

test "the point toward a place is where it shows, or on the edge if it's round the back" {
  (z, point) = each((0.6, vec2(0.48, -0.64)), (-0.6, vec2(0.6, -0.8)))
  toward = Viewpoint.facing(vec3(0.0, 0.0, 1.0)).point_toward(vec3(0.48, -0.64, z))
  expect (toward - point).length() < 1e-9
}

test "a turn carries the front the way that it's pushed" {
  start = Viewpoint.facing(vec3(0.6, 0.0, 0.8))
  seen = start.turned(vec2(0.3, 0.4)).see(start.front)
  expect distance(seen, vec3(0.6 * 0.5.sin(), 0.8 * 0.5.sin(), 0.5.cos())) < 1e-9
}

test "any place can be brought to the front, even from straight behind" {
  place = each(vec3(0.0, 0.0, 1.0), vec3(0.0, 0.0, -1.0), vec3(0.48, -0.64, -0.6))
  turned = Viewpoint.facing(vec3(0.0, 0.0, 1.0)).turned_toward(place, share: 1.0)
  expect distance(turned.front, place) < 1e-9
}

// A patch of a camera's size, anywhere from well in front to wholly behind the edge of the ball.
// Half of them are a scrum's, which can reach from the near side to straight behind.
fn patch_near_edge(viewpoint: Viewpoint, edit rng: random.Rng) -> Patch {
  if rng.chance(0.5) { return Patch { center: random_place(edit rng), radius: 1.0 } }
  center = walk(viewpoint.front, random_place(edit rng), 0.8 + 1.4 * rng.float())
  Patch { center, radius: 0.36 + 0.14 * rng.float() }
}

// A point is inside if a line from it to the right crosses the outline an odd number of times.
fn encloses(corners: [Point], point: Point) -> Bool {
  var is_inside = false
  for i, from in corners {
    to = corners[(i + 1) % corners.size]
    if (from.y > point.y) == (to.y > point.y) { continue }
    if from.mix(to, (point.y - from.y) / (to.y - from.y)).x > point.x { is_inside = not is_inside }
  }

  is_inside
}

test "a ring encloses just what shows of its patch, even at the ball's edge" (seed: u32) {
  var rng = random.new(seed)
  viewpoint = Viewpoint.facing(random_place(edit rng))
  patch = patch_near_edge(viewpoint, edit rng)
  corners = viewpoint.outline_of(patch)
  for _ in 0..50 {
    toward = random_place(edit rng)
    for share in [0.5, 0.98, 1.02, 1.5] {
      seen = viewpoint.see(walk(patch.center, toward, share * patch.radius))

      // A place that's any nearer to the edge than this is under the line itself.
      if seen.z > 0.1 { expect encloses(corners, seen.xy()) == (share < 1.0) }
    }
  }
}

test "a ring never strays outside its patch" (seed: u32) {
  var rng = random.new(seed)
  viewpoint = Viewpoint.facing(random_place(edit rng))
  patch = patch_near_edge(viewpoint, edit rng)
  for corner in viewpoint.outline_of(patch) {
    place = viewpoint.place_under(corner * (1.0 - 1e-12)) else panic("that's on the ball")
    expect arc(place, patch.center) < patch.radius + 1e-4
  }
}

test "a patch that's straight in front has a whole ring, and one that's straight behind has none" {
  viewpoint = Viewpoint.facing(vec3(0.0, 0.0, 1.0))
  corners = viewpoint.outline_of(Patch { center: viewpoint.front, radius: 1.0 })
  expect corners.all(corner => corner.length().is_near(1.0.sin(), 1e-9))
  expect encloses(corners, vec2(0.8, 0.0)) and encloses(corners, vec2(-0.8, 0.0))
  expect viewpoint.outline_of(Patch { center: -viewpoint.front, radius: 1.0 }).is_empty()
}
