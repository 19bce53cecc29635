import random
import vectors { vec2 }
import ./sphere { distance, random_place }

test "the place under a point is seen at that point" (seed: u32) {
  var rng = random.new(seed)
  viewpoint = Viewpoint.facing(random_place(edit rng))
  place = viewpoint.place_under(vec2(0.48, -0.64)) else panic("that's on the ball")
  expect distance(viewpoint.see(place), vec3(0.48, -0.64, 0.6)) < 1e-9
  expect viewpoint.place_under(vec2(0.8, 0.61)) is none
}
