// Where the cameras' icons and their rings' numbers go on the stage, so that none hides another.
import vectors { vec2, vec3 }
import ./sphere { Patch, Vector }
import ./viewpoint { Point, Viewpoint }

pub const icon_radius = 0.19
const orbit_radius = 1.33

// Icons are at least this far round the orbit from each other, which leaves room for their dials.
const icon_spacing = 0.32

// If its patch is in front there's no camera to see, because the player is looking through it.
pub fn icon_opacity(patch: Patch, viewpoint: Viewpoint) -> F64 {
  ((0.98 - viewpoint.see(patch.center).z) / 0.06).clamp(0.0, 1.0)
}

// A camera stands beside the ball, as nearly in line with its patch as the earlier ones allow.
pub fn place_icons(patches: [Patch], viewpoint: Viewpoint) -> List<Point?> {
  var taken = List<F64>(), points = List<Point?>()
  for patch in patches {
    if icon_opacity(patch, viewpoint) == 0.0 {
      points.push(none)
      continue
    }

    bearing = viewpoint.bearing_of(patch.center)
    angle = nearest_free_angle(bearing.y.atan2(bearing.x), taken)
    taken.push(angle)
    points.push(vec2(angle.cos(), angle.sin()) * orbit_radius)
  }

  points
}

fn nearest_free_angle(wanted: F64, taken: [F64]) -> F64 {
  beside = taken.flat_map(other => [other - icon_spacing, other + icon_spacing])
  free = ([wanted] + beside).filter(angle => {
    taken.all(other => (angle - other).cos() <= icon_spacing.cos() + 1e-9)
  })

  best_of(free, angle => (angle - wanted).cos()) else panic("the orbit has room for six")
}

// The index of the camera whose icon is at a point, or nearest to a near miss.
pub fn icon_at(point: Point, patches: [Patch], viewpoint: Viewpoint) -> Int? {
  var found: Int? = none, reach = 1.2 * icon_radius
  for i, icon in place_icons(patches, viewpoint) {
    miss = ((icon else continue) - point).length()
    if miss <= reach { (found, reach) = (i, miss) }
  }

  found
}

// Numbers gather toward the upper left, which keeps them off Press Day's tags and the face.
const favorite_spot = vec3(-0.5, 0.33, 0.8)

// A number sits on its ring, if any of that shows. Where it can, it keeps clear of the earlier
// numbers, and then of the other rings, so that it's plain whose it is.
pub fn place_numbers(patches: [Patch], viewpoint: Viewpoint, radius: F64) -> List<Point?> {
  rims = patches.map(patch => viewpoint.rim_of(patch))
  var taken = List<Vector>(), points = List<Point?>()
  for i, rim in rims {
    other_rims = (rims[..i] + rims[i + 1..]).flat_map(other => other)
    best = best_of(rim, spot => {
      spot.dot(favorite_spot)
        - 100.0 * crowding(spot, taken, 2.3 * radius)
        - 2.0 * crowding(spot, other_rims, 1.6 * radius)
    })

    if best is some(spot) { taken.push(spot) }
    points.push(best?.xy())
  }

  points
}

// This is 0 if a spot has that much room on the stage, and 1 if it's right on one of the others.
fn crowding(spot: Vector, others: [Vector], room: F64) -> F64 {
  var least_squared = room * room
  for other in others {
    least_squared = min(least_squared, (other.xy() - spot.xy()).length_squared())
  }

  1.0 - least_squared.sqrt() / room
}

fn best_of<T: Copy>(choices: [T], merit: fn(T) -> F64) -> T? {
  var best: T? = none, most = -F64.infinity()
  for choice in choices {
    earned = merit(choice)
    if earned > most { (best, most) = (choice, earned) }
  }

  best
}
