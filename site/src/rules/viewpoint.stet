// Which way the ball is turned. On the stage, x runs right, y runs up and z comes toward the
// player, and the ball is a circle of radius 1 in the middle.
import math { tau }
import vectors { Vec2, vec3 }
import extra/space { Quat }
import ./sphere { Compass, Patch, Vector, distance, tangent, walk }

// A point on the stage.
pub type Point = Vec2<F64>

// The places on the ball that are at the right, at the top and in front.
pub data Viewpoint { right: Vector, top: Vector, front: Vector }

pub fn Viewpoint.facing(place: Vector) -> Viewpoint {
  compass = Compass.at(place)
  Viewpoint { right: compass.east, top: compass.north, front: place }
}

// Where a place on the ball is on the stage, or which way a direction points there.
pub fn Viewpoint.see(self, place: Vector) -> Vector {
  vec3(place.dot(@right), place.dot(@top), place.dot(@front))
}

// The place on the near side of the ball that shows at a point, if the point is on the ball.
pub fn Viewpoint.place_under(self, point: Point) -> Vector? {
  if point.length_squared() > 1.0 { return none }
  @right * point.x + @top * point.y + @front * (1.0 - point.length_squared()).sqrt()
}

// The corners of a ring round the part of a patch that's on the near side, if any of it is.
pub fn Viewpoint.outline_of(self, patch: Patch) -> List<Point> {
  seen = Patch { ..patch, center: @see(patch.center) }
  compass = Compass.at(seen.center)
  var corners = List<Point>()
  for i in 0..64 {
    rim = walk(seen.center, compass.direction(tau * F64(i) / 64.0), seen.radius)
    if rim.z >= 0.0 {
      corners.push(rim.xy())
    } else {
      // Where the rim is hidden, the ring follows as much of the ball's edge as is in the patch.
      edge = vec3(rim.x, rim.y, 0.0).normalize_or_zero()
      if seen.covers(edge) { corners.push(edge.xy()) }
    }
  }

  corners
}

// Rolls the ball, so that what was in front moves by `push`.
pub fn Viewpoint.turned(self, push: Point) -> Viewpoint {
  rotation = Quat.from_rotation_vector(@right * push.y - @top * push.x)
  front = rotation.rotate(@front).normalize_or_zero()
  top = tangent(front, rotation.rotate(@top))
  Viewpoint { right: top.cross(front), top, front }
}

// Rolls the ball by a share of what it would take to bring `place` to the front.
pub fn Viewpoint.turned_toward(self, place: Vector, share: F64) -> Viewpoint {
  @turned(@bearing_of(place) * (-share * distance(@front, place)))
}

// Which way a place lies from the middle of the stage. Its length is 1.
pub fn Viewpoint.bearing_of(self, place: Vector) -> Point { @see(tangent(@front, place)).xy() }

// The far side, as a mirror behind the ball would show it.
pub fn Viewpoint.mirrored(self) -> Viewpoint { Viewpoint { ..self, front: -@front } }
