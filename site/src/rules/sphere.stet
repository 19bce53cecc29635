// Geometry on the ball. Its radius is 1, so a distance along it is an angle in radians.
import math { tau }
import random { Rng }
import vectors { Vec3, vec3 }

// A place on the ball, or a direction along it.
pub type Vector = Vec3<F64>

// A round part of the ball, such as the one under the comb or in front of a camera.
pub data Patch { center: Vector, radius: F64 }

pub fn Patch.covers(self, place: Vector) -> Bool { @center.dot(place) >= @radius.cos() }

// How strongly a comb or a gust acts at a place. It's 1 within `core`, which is a share of the
// radius, and fades to 0 at the rim.
pub fn Patch.strength_at(self, place: Vector, core: F64) -> F64 {
  depth = ((1.0 - distance(@center, place) / @radius) / (1.0 - core)).clamp(0.0, 1.0)
  depth * depth * (3.0 - 2.0 * depth)
}

pub fn Patch.distance_from_rim(self, place: Vector) -> F64 { distance(place, @center) - @radius }

// Whether there's at least this much room between a place and the rim of each patch.
pub fn keeps_clear(place: Vector, room: F64, patches: [Patch]) -> Bool {
  patches.all(patch => patch.distance_from_rim(place) >= room)
}

pub fn distance(a: Vector, b: Vector) -> F64 { a.cross(b).length().atan2(a.dot(b)) }

// The direction along the ball at `place` that's nearest to `toward`. If they're all as near as
// each other, any will do.
pub fn tangent(place: Vector, toward: Vector) -> Vector {
  flat = place.cross(toward).cross(place)
  if flat.length() > 1e-9 { return flat / flat.length() }
  place.unit_perpendicular() else panic("a place on the ball has a length of 1")
}

// Where you get to by setting out from `start` toward another place, or in a direction.
pub fn walk(start: Vector, toward: Vector, length: F64) -> Vector {
  (start * length.cos() + tangent(start, toward) * length.sin()).normalize_or_zero()
}

// Slides a direction from one place to another without turning it. They mustn't be opposite.
pub fn carry(direction: Vector, from: Vector, to: Vector) -> Vector {
  direction - (from + to) * (direction.dot(to) / (1.0 + from.dot(to)))
}

// Two directions at a place, against which others are measured as angles. Seen from outside the
// ball, angles go counterclockwise from `east`.
pub data Compass { east: Vector, north: Vector }

pub fn Compass.at(place: Vector) -> Compass {
  north = tangent(place, vec3(0.0, 1.0, 0.0))
  Compass { east: north.cross(place), north }
}

pub fn Compass.angle_of(self, direction: Vector) -> F64 {
  direction.dot(@north).atan2(direction.dot(@east))
}

pub fn Compass.direction(self, angle: F64) -> Vector { @east * angle.cos() + @north * angle.sin() }

pub fn random_place(edit rng: Rng) -> Vector {
  height = 2.0 * rng.float() - 1.0
  angle = tau * rng.float()
  width = (1.0 - height * height).sqrt()
  vec3(width * angle.cos(), height, width * angle.sin())
}
