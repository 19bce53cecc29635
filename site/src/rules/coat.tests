import math { pi, tau }
import random
import vectors { vec3 }
import ./skin { CellId, cell_center, cell_count }
import ./sphere { distance, random_place }

// A cowlick is reported at the center of its cell, which is at most this far from its true place.
const cell_reach = 0.06

fn has_cowlick(coat: Coat, kind: Kind, place: Vector) -> Bool {
  coat.cowlicks.any(found => found.kind == kind and distance(found.place(), place) < cell_reach)
}

test "a groomed coat has one whorl at its crown and one opposite" (seed: u32) {
  var rng = random.new(seed)
  crown = random_place(edit rng)
  coat = Coat.groomed(crown)
  expect coat.cowlicks.size == 2
  expect has_cowlick(coat, :whorl, crown) and has_cowlick(coat, :whorl, -crown)
}

test "hair that runs uphill has a whorl at each peak and pit, and a parting at each pass" {
  // The height x² - z² has its peaks on the x axis, its passes on y and its pits on z.
  coat = Coat(place => vec3(place.x + 0.003, 0.002, 0.001 - place.z))
  expect (coat.count(:whorl), coat.count(:parting)) == (4, 2)
  for end in [-1.0, 1.0] {
    expect has_cowlick(coat, :whorl, vec3(end, 0.0, 0.0))
    expect has_cowlick(coat, :parting, vec3(0.0, end, 0.0))
    expect has_cowlick(coat, :whorl, vec3(0.0, 0.0, end))
  }
}

// A plain model, which looks straight at a cell and uses none of the skin's twists. It has no
// answer if two hairs are so nearly opposite that rounding decides which way the fur bends between
// them.
fn turns_by_eye(coat: Coat, cell: CellId) -> Int? {
  (a, b, c) = skin.corners[cell]
  var total = 0.0
  for (from, to) in [(a, b), (b, c), (c, a)] {
    (one, other) = (coat.hair(from), coat.hair(to))
    bend = one.cross(other).dot(cell_center(cell)).atan2(one.dot(other))
    if bend.abs() > pi - 0.01 { return none }
    total += bend
  }

  (total / tau).round().to_int()
}

test "in hair that points every which way, each cell's cowlick is the one that's seen there" {
  var rng = random.new(each(0..20))
  coat = Coat(_ => random_place(edit rng))
  var listed = List.filled(cell_count, 0), compared = 0
  for cowlick in coat.cowlicks { listed[cowlick.cell] += cowlick.kind.sign }
  for cell in 0..cell_count {
    seen = turns_by_eye(coat, cell) else continue
    expect listed[cell] == seen
    compared += 1
  }

  expect compared > 5000 and coat.cowlicks.size == listed.count(turns => turns != 0)
}

test "a restyled patch lies the new way, and loses its whorl to the rim" {
  patch = Patch { center: vec3(0.0, 0.0, 1.0), radius: 0.5 }
  var coat = Coat.groomed(patch.center)
  expect coat.cowlicks_in(Patch { ..patch, radius: 0.4 }).size == 1
  coat.restyle(patch, _ => vec3(1.0, 0.0, 0.0))
  expect coat.cowlicks_in(Patch { ..patch, radius: 0.4 }).is_empty()
  expect coat.cowlicks_in(Patch { ..patch, radius: 0.6 }).sum(cowlick => cowlick.kind.sign) == 1
  for root, place in skin.roots {
    if patch.covers(place) { expect coat.hair(root).x > 0.87 }
  }
}
