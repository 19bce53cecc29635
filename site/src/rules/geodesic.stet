// Covers the ball in nearly equal triangles, by splitting those of an icosahedron.
import vectors { vec3 }
import ./sphere { Vector }

// Three positions in `places`, counterclockwise as seen from outside.
pub type Triangle = (Int, Int, Int)

pub data Geodesic { places: List<Vector>, triangles: List<Triangle> }

pub fn Geodesic.new(splits: Int) -> Geodesic {
  var shape = icosahedron()
  for _ in 0..splits { shape.split() }
  shape
}

fn icosahedron() -> Geodesic {
  golden = (1.0 + 5.0.sqrt()) / 2.0
  var corners = List<Vector>()
  for short in [-1.0, 1.0] {
    for long in [-golden, golden] {
      corners.extend([vec3(0.0, short, long), vec3(short, long, 0.0), vec3(long, 0.0, short)])
    }
  }

  var triangles = List<Triangle>()
  for a in 0..corners.size {
    for b in a + 1..corners.size {
      for c in a + 1..corners.size {
        if is_face(corners[a], corners[b], corners[c]) { triangles.push((a, b, c)) }
      }
    }
  }

  Geodesic { places: corners.map(corner => corner.normalize_or_zero()), triangles }
}

// Whether three of an icosahedron's corners are neighbors, and in counterclockwise order.
fn is_face(a: Vector, b: Vector, c: Vector) -> Bool {
  a.dot(b) > 0.0 and b.dot(c) > 0.0 and c.dot(a) > 0.0 and a.dot(b.cross(c)) > 0.0
}

// Cuts each triangle into four. The old places keep their positions in the list.
fn Geodesic.split(edit self) {
  var midpoints = Map<(Int, Int), Int>()
  for (a, b, c) in replace(edit @triangles, []) {
    ab = @midpoint(a, b, edit midpoints)
    bc = @midpoint(b, c, edit midpoints)
    ca = @midpoint(c, a, edit midpoints)
    @triangles.extend([(a, ab, ca), (b, bc, ab), (c, ca, bc), (ab, bc, ca)])
  }
}

fn Geodesic.midpoint(edit self, a: Int, b: Int, edit known: Map<(Int, Int), Int>) -> Int {
  if known.get((b, a)) is some(shared) { return shared }
  known[(a, b)] = @places.size
  @places.push((@places[a] + @places[b]).normalize_or_zero())
  @places.size - 1
}
