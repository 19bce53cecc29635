// Which way the ball is turned. On the stage, x runs right, y runs up and z comes toward the
// player, and the ball is a circle of radius 1 in the middle.
import vectors { Vec2, vec3 }
import extra/space { Quat }
import ./sphere { Compass, Patch, Vector, distance, tangent, walk }

// A point on the stage.
pub type Point = Vec2<F64>

// The places on the ball that are at the right, at the top and in front.
pub data Viewpoint { right: Vector, top: Vector, front: Vector }

pub fn Viewpoint.facing(place: Vector) -> Viewpoint {
  compass = Compass.at(place)
  Viewpoint { right: compass.east, top: compass.north, front: place }
}

// Where a place on the ball is on the stage, or which way a direction points there.
pub fn Viewpoint.see(self, place: Vector) -> Vector {
  vec3(place.dot(@right), place.dot(@top), place.dot(@front))
}

// The place on the near side of the ball that shows at a point, if the point is on the ball.
pub fn Viewpoint.place_under(self, point: Point) -> Vector? {
  if point.length_squared() > 1.0 { return none }
  @right * point.x + @top * point.y + @front * (1.0 - point.length_squared()).sqrt()
}

// Points along the part of a patch's rim that's on the near side, from one end of it to the other.
pub fn Viewpoint.rim_of(self, patch: Patch) -> List<Vector> {
  center = @see(patch.center)
  nearest = tangent(center, vec3(0.0, 0.0, 1.0))
  compass = Compass { east: nearest, north: center.cross(nearest) }

  // The rim is in sight where the cosine of its angle from `nearest` is at least this.
  least = -center.z / (nearest.z.abs() * patch.radius.tan())
  if least >= 1.0 { return [] }
  widest = max(least, -1.0).acos()
  List.filled_by(
    65,
    i => walk(center, compass.direction(widest * F64(i - 32) / 32.0), patch.radius),
  )
}

// The corners of a ring round the part of a patch that's on the near side, if any of it is.
pub fn Viewpoint.outline_of(self, patch: Patch) -> List<Point> {
  rim = @rim_of(patch)
  [first, .., last] = rim else return []

  // Where the rim is hidden, the ring follows the ball's edge.
  edge = List.filled_by(31, i => walk(last, first, distance(last, first) * F64(i + 1) / 32.0))
  (rim + edge).map(corner => corner.xy())
}

// Rolls the ball, so that what was in front moves by `push`.
pub fn Viewpoint.turned(self, push: Point) -> Viewpoint {
  rotation = Quat.from_rotation_vector(@right * push.y - @top * push.x)
  front = rotation.rotate(@front).normalize_or_zero()
  top = tangent(front, rotation.rotate(@top))
  Viewpoint { right: top.cross(front), top, front }
}

// Rolls the ball by a share of what it would take to bring `place` to the front.
pub fn Viewpoint.turned_toward(self, place: Vector, share: F64) -> Viewpoint {
  @turned(@bearing_of(place) * (-share * distance(@front, place)))
}

// Which way a place lies from the middle of the stage. Its length is 1.
pub fn Viewpoint.bearing_of(self, place: Vector) -> Point { @see(tangent(@front, place)).xy() }

// The point where a place shows, or the nearest on the ball's edge if it's round the back.
pub fn Viewpoint.point_toward(self, place: Vector) -> Point {
  seen = @see(place)
  if seen.z > 0.0 { seen.xy() } else { @bearing_of(place) }
}

// The far side, as a mirror behind the ball would show it.
pub fn Viewpoint.mirrored(self) -> Viewpoint { Viewpoint { ..self, front: -@front } }
