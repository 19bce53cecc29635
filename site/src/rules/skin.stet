// The skin is a net of triangular cells, with the root of a hair at each corner.
import math { tau }
import ./geodesic { Geodesic }
import ./sphere { Compass, Vector }

pub const root_count = 2562
pub const cell_count = 5120

// Angles are whole numbers, so that counting the turns round a cell involves no rounding.
pub const full_turn = 65_536

pub type RootId = Int where 0 <= it < root_count
pub type CellId = Int where 0 <= it < cell_count
pub type Angle = Int where 0 <= it < full_turn

// The side that two cells share. Each root has its own compass, and a hair that's carried along the
// side without turning reads `twist` more at `to` than it did at `from`.
pub data Side { from: RootId, to: RootId, left: CellId, right: CellId, twist: Angle }

pub type Skin {
  pub readonly roots: List<Vector>,
  pub readonly corners: List<(RootId, RootId, RootId)>,
  pub readonly sides: List<Side>,
  // For each cell, how many whole turns the compasses themselves make on the way round it.
  pub readonly compass_turns: List<Int>,
}
  claim @roots.size == root_count and @corners.size == cell_count
  claim @compass_turns.size == cell_count and @compass_turns.sum() == 2

// The compiler works this out, so a net that isn't a sphere's would stop the build.
pub const skin: Skin = build_skin()

// For each root, the five or six that share a side with it.
pub const neighbors: List<List<RootId>> = find_neighbors()

pub fn to_angle(radians: F64) -> Angle {
  steps = (radians / tau * F64(full_turn)).round().to_int() else panic("an angle is finite")
  steps.floor_mod(full_turn)
}

pub fn to_radians(angle: Angle) -> F64 { F64(angle) / F64(full_turn) * tau }

pub fn cell_center(cell: CellId) -> Vector {
  (a, b, c) = skin.corners[cell]
  (skin.roots[a] + skin.roots[b] + skin.roots[c]).normalize_or_zero()
}

fn build_skin() -> Skin {
  net = Geodesic(splits: 4)
  sides = find_sides(net)
  compass_turns = count_compass_turns(sides)
  corners = net.triangles.map(((a, b, c)) => (RootId(a), RootId(b), RootId(c)))
  if net.places.size != root_count or corners.size != cell_count {
    panic("the net's size is wrong")
  }

  if compass_turns.sum() != 2 { panic("the net isn't a sphere's") }
  Skin { roots: net.places, corners, sides, compass_turns }
}

fn find_sides(net: Geodesic) -> List<Side> {
  var cell_on_left = Map<(Int, Int), Int>()
  for cell, (a, b, c) in net.triangles {
    for ends in [(a, b), (b, c), (c, a)] { cell_on_left[ends] = cell }
  }

  var sides = List<Side>()
  for (from, to), left in cell_on_left {
    right = cell_on_left.get((to, from)) else panic("the net has a hole")
    if from > to { continue }
    sides.push(Side { from, to, left, right, twist: twist(net.places[from], net.places[to]) })
  }

  sides
}

fn find_neighbors() -> List<List<RootId>> {
  var found = List.filled(root_count, List<RootId>())
  for side in skin.sides {
    found[side.from].push(side.to)
    found[side.to].push(side.from)
  }

  found
}

fn twist(from: Vector, to: Vector) -> Angle {
  to_angle(Compass.at(to).angle_of(to - from) - Compass.at(from).angle_of(to - from))
}

fn count_compass_turns(sides: [Side]) -> List<Int> {
  var totals = List.filled(cell_count, 0)
  for side in sides {
    totals[side.left] -= side.twist
    totals[side.right] += side.twist
  }

  // A total misses a whole number of turns only by the slight curve of its cell.
  totals.map(total => (total + full_turn / 2).floor_div(full_turn))
}
