// The coat: which way each hair lies, and the cowlicks that follow from that.
import ./cowlicks { Cowlick, Kind, find_cowlicks, signed_count, signed_count_is_difference }
import ./skin { Angle, RootId, neighbors, root_count, skin, to_angle, to_radians }
import ./sphere { Compass, Patch, Vector, carry, tangent }

pub type Coat { pub readonly angles: List<Angle>, pub readonly cowlicks: List<Cowlick> }
  claim @angles.size == root_count
  // The list of cowlicks is never out of date.
  claim @cowlicks == find_cowlicks(@angles)
  claim signed_count(@cowlicks) == 2

// `grain` is the average direction of a hair and its neighbors.
pub data Hair { place: Vector, direction: Vector, grain: Vector }

// A coat whose hair at each place lies as near as it can to `flow(place)`.
pub fn Coat.new(flow: fn(Vector) -> Vector) -> Coat {
  angles = skin.roots.map(place => angle_at(place, flow(place)))
  Coat { cowlicks: find_cowlicks(angles), angles }
}

// Returns none unless there's an angle for each hair.
pub fn Coat.from_angles(angles: [Angle]) -> Coat? {
  if angles.size != root_count { return none }
  Coat { cowlicks: find_cowlicks(angles), angles }
}

// A coat that spirals out from one whorl at `crown`, and in to another on the far side.
pub fn Coat.groomed(crown: Vector) -> Coat {
  Coat(place => tangent(place, -crown) + tangent(place, crown.cross(place)))
}

// The direction in which one hair lies.
pub fn Coat.hair(self, root: RootId) -> Vector {
  Compass.at(skin.roots[root]).direction(to_radians(@angles[root]))
}

fn Coat.grain(self, root: RootId) -> Vector {
  var total = @hair(root)
  for neighbor in neighbors[root] { total += @hair(neighbor) }
  total / F64(neighbors[root].size + 1)
}

// The average direction of the hair in a patch. The more that agrees, the nearer its length is
// to 1.
pub fn Coat.grain_in(self, patch: Patch) -> Vector {
  var total = Vector.zero(), count = 0
  for root, place in skin.roots {
    if not patch.covers(place) { continue }
    total += carry(@hair(root), place, patch.center)
    count += 1
  }

  total / F64(max(count, 1))
}

pub fn Coat.count(self, kind: Kind) -> Int { @cowlicks.count(cowlick => cowlick.kind == kind) }

pub fn Coat.cowlicks_in(self, patch: Patch) -> List<Cowlick> {
  @cowlicks.filter(cowlick => patch.covers(cowlick.place()))
}

// Lays each hair in the patch along `style(hair)`, or leaves it if that's none. This is the only
// way to change a coat.
pub fn Coat.restyle(edit self, patch: Patch, style: fn(Hair) -> Vector?) {
  claim differs_only_in(self, old self, patch)

  var angles = copy @angles
  for root, place in skin.roots {
    if not patch.covers(place) { continue }
    hair = Hair { place, direction: @hair(root), grain: @grain(root) }
    if style(hair) is some(direction) { angles[root] = angle_at(place, direction) }
  }

  self = Coat { cowlicks: find_cowlicks(angles), angles }
}

pub spec fn differs_only_in(after: Coat, before: Coat, patch: Patch) -> Bool {
  every root, place in skin.roots {
    patch.covers(place) or after.angles[root] == before.angles[root]
  }
}

// These are the numbers that the page shows.
pub proof fn two_whorls_always_remain(coat: Coat) {
  claim coat.count(:whorl) - coat.count(:parting) == 2
  claim coat.count(:whorl) >= 2

  signed_count_is_difference(coat.cowlicks)
}

fn angle_at(place: Vector, direction: Vector) -> Angle {
  to_angle(Compass.at(place).angle_of(direction))
}

// The prover has to see that there is a coat, before it will reason about a var that holds one.
pub spec fn example_coat() -> Coat { eastward_coat }

const eastward: List<Angle> = List.filled(root_count, 0)
const eastward_coat = Coat { cowlicks: find_cowlicks(eastward), angles: eastward }
