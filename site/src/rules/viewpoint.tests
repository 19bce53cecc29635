import random
import vectors { vec2 }
import ./sphere { distance, random_place }

test "the place under a point is seen at that point" (seed: u32) {
  var rng = random.new(seed)
  viewpoint = Viewpoint.facing(random_place(edit rng))
  place = viewpoint.place_under(vec2(0.48, -0.64)) else panic("that's on the ball")
  expect distance(viewpoint.see(place), vec3(0.48, -0.64, 0.6)) < 1e-9
  expect viewpoint.place_under(vec2(0.8, 0.61)) is none
}

test "a turn carries the front the way that it's pushed" {
  start = Viewpoint.facing(vec3(0.6, 0.0, 0.8))
  seen = start.turned(vec2(0.3, 0.4)).see(start.front)
  expect distance(seen, vec3(0.6 * 0.5.sin(), 0.8 * 0.5.sin(), 0.5.cos())) < 1e-9
}

test "any place can be brought to the front, even from straight behind" {
  place = each(vec3(0.0, 0.0, 1.0), vec3(0.0, 0.0, -1.0), vec3(0.48, -0.64, -0.6))
  turned = Viewpoint.facing(vec3(0.0, 0.0, 1.0)).turned_toward(place, share: 1.0)
  expect distance(turned.front, place) < 1e-9
}
