import vectors { vec3 }
import ./sphere { distance }

test "a gust on smooth fur leaves one whorl and one parting, at any frame rate" (seed: u32) {
  var rng = random.new(seed)
  crown = random_place(edit rng)
  var coat = Coat.groomed(crown)
  var gust = Gust(tangent(crown, random_place(edit rng)), edit rng)
  frame = 0.05 + rng.float()
  while not gust.is_over() { gust.blow(edit coat, frame) }

  expect (coat.count(:whorl), coat.count(:parting)) == (3, 1)
  [one, other] = coat.cowlicks_in(gust.patch()) else panic("there should be a pair")
  expect one.kind != other.kind
  expect distance(one.place(), other.place()).is_near(0.52, 0.12)
}

test "the whorl goes downwind" {
  var coat = Coat.groomed(vec3(0.0, 1.0, 0.0))
  var gust = Gust { center: vec3(0.0, 0.0, 1.0), heading: vec3(1.0, 0.0, 0.0) }
  gust.blow(edit coat, 5.0)
  pair = coat.cowlicks_in(gust.patch()).sorted_by(cowlick => cowlick.place().x > 0.0)
  expect pair.map(cowlick => cowlick.kind) == [:parting, :whorl]
}
