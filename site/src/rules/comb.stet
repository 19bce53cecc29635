// A stroke of the comb, from where it's put down until it's lifted. `front` is the place on the
// ball that faces the player, and the comb only touches the half that's round it.
import math { pi }
import ./coat { Coat, Hair, differs_only_in }
import ./cowlicks { Cowlick, Kind }
import ./skin { skin }
import ./sphere { Patch, Vector, distance, tangent, walk }
import ./tease { tease }

pub const comb_radius = 0.3

// The comb acts once each time that it has moved this far, so a stroke's speed doesn't matter.
const step_length = 0.03

// The comb flattens at its full strength within this share of its radius.
const flattening_core = 0.2

// A cowlick this near to the middle of the comb is caught in its teeth.
const catch_radius = 0.12

// A cowlick is found at the center of its cell, which is at most this far from where it was put.
const cell_reach = 0.06

// How far a dragged cowlick may go out of its way, to get round another.
const sidesteps = [0.05, 0.1]

// A stroke that begins on a cowlick drags it, and any other lays the fur flat. Once a dragged
// cowlick has canceled or been dropped, the stroke is spent, and its follow-through only softens
// the fur.
pub type Grip = flattening(lay: Vector) | dragging(kind: Kind, place: Vector) | spent

pub type Stroke { pub readonly place: Vector, pub readonly grip: Grip }

pub fn Stroke.new(coat: Coat, place: Vector, front: Vector) -> Stroke {
  claim identical(result.place, place)

  // A stroke drags just when it starts on a cowlick, and clear of the ball's edge.
  claim match result.grip {
    :dragging(kind, _) => is_in_teeth(coat, kind, place) and not reaches_far_side(place, front)
    :flattening(_) => reaches_far_side(place, front)
      or every kind: Kind { not is_in_teeth(coat, kind, place) }
    :spent => false
  }

  caught = would_catch(coat, place, front)
    else return Stroke { place, grip: :flattening(Vector.zero()) }
  Stroke { place, grip: :dragging(caught.kind, caught.place()) }
}

// The cowlick that a stroke would drag, if it began at this place.
pub fn would_catch(coat: Coat, place: Vector, front: Vector) -> Cowlick? {
  nearest = try catchable(coat, place).first()
  if overhangs_edge(under_comb(place), front) { none } else { nearest }
}

// The cowlicks that are in the teeth of a comb at this place, with the nearest first.
pub fn catchable(coat: Coat, place: Vector) -> List<Cowlick> {
  var near = coat.cowlicks_in(Patch { center: place, radius: catch_radius })
  near.sort_with((a, b) => distance(a.place(), place) < distance(b.place(), place))
  near
}

pub fn under_comb(place: Vector) -> Patch { Patch { center: place, radius: comb_radius } }

fn is_in_sight(place: Vector, front: Vector) -> Bool { place.dot(front) >= 0.0 }

// Moving a cowlick turns all the hair round it, so a comb that overhangs the edge can't hold one.
fn overhangs_edge(comb: Patch, front: Vector) -> Bool {
  skin.roots.any(place => not is_in_sight(place, front) and comb.covers(place))
}

pub fn Stroke.move_to(edit self, edit coat: Coat, target: Vector, front: Vector) {
  claim differs_only_along(coat, old coat, old @place, target)
  claim differs_only_in_sight(coat, old coat, front)

  // The comb is left at its last stop, so the next move takes up the same path.
  claim identical(@place, after_steps(old @place, target, whole_steps(old @place, target)))

  // A drag goes on only while a cowlick of the kind that it caught is keeping up with the comb.
  claim if @grip is :dragging(kind, _) {
    is_dragging(old @grip, kind)
      and (whole_steps(old @place, target) == 0 or is_in_teeth(coat, kind, @place))
  }

  for stop in stops_between(@place, target) { @step(edit coat, stop, front) }
}

// Puts the comb back down after it has run off the edge of the ball, where it dropped any cowlick.
pub fn Stroke.resume_at(edit self, place: Vector) {
  claim identical(@place, place)

  @place = place
  if @grip is :dragging(_, _) { @grip = :spent }
}

// A hair differs only if it's within 0.3 radians of a stop on the way from one place to the other.
// These three spec functions have their own figures, so that they don't follow a slip in the code.
pub spec fn differs_only_along(after: Coat, before: Coat, from: Vector, to: Vector) -> Bool {
  every root, place in skin.roots {
    after.angles[root] == before.angles[root] or any steps in 1..=whole_steps(from, to) {
      after_steps(from, to, steps).dot(place) >= 0.3.cos()
    }
  }
}

spec fn whole_steps(from: Vector, to: Vector) -> Int {
  (distance(from, to) / 0.03).to_int_clamped(0, 1000)
}

spec fn after_steps(from: Vector, to: Vector, steps: Int) -> Vector {
  if steps == 0 { from } else { walk(from, to, F64(steps) * 0.03) }
}

pub spec fn differs_only_in_sight(after: Coat, before: Coat, front: Vector) -> Bool {
  every root, place in skin.roots {
    place.dot(front) >= 0.0 or after.angles[root] == before.angles[root]
  }
}

spec fn reaches_far_side(comb: Vector, front: Vector) -> Bool {
  any place in skin.roots {
    comb.dot(place) >= 0.3.cos() and not (place.dot(front) >= 0.0)
  }
}

spec fn is_dragging(grip: Grip, kind: Kind) -> Bool { grip is :dragging(held, _) and held == kind }

spec fn is_in_teeth(coat: Coat, kind: Kind, comb: Vector) -> Bool {
  any cowlick in coat.cowlicks {
    cowlick.kind == kind and comb.dot(cowlick.place()) >= 0.12.cos()
  }
}

fn stops_between(from: Vector, to: Vector) -> List<Vector> {
  count = (distance(from, to) / step_length).to_int_clamped(0, 1000)
  List.filled_by(count, i => walk(from, to, F64(i + 1) * step_length))
}

fn Stroke.step(edit self, edit coat: Coat, stop: Vector, front: Vector) {
  claim differs_only_in(coat, old coat, under_comb(stop))
  claim differs_only_in_sight(coat, old coat, front)
  claim identical(@place, stop)
  claim if @grip is :dragging(kind, _) {
    is_dragging(old @grip, kind) and is_in_teeth(coat, kind, stop)
  }

  comb = under_comb(stop)
  if @grip is :dragging(_, _) and overhangs_edge(comb, front) { @grip = :spent }
  match @grip {
    :flattening(lay) => @grip = flatten(edit coat, comb, front, -tangent(stop, @place), lay)
    :dragging(kind, place) => @grip = drag(edit coat, comb, kind, place)
    :spent => soften(edit coat, comb, front)
  }

  @place = stop
}

// A stroke that doubles back goes on laying the fur the same way, so scrubbing to and fro smooths
// it. `lay` follows the stroke's curves, but too slowly to follow it round a hairpin.
fn flatten(edit coat: Coat, comb: Patch, front: Vector, heading: Vector, lay: Vector) -> Grip {
  claim differs_only_in(coat, old coat, comb) and differs_only_in_sight(coat, old coat, front)
  claim result is :flattening(_)

  along = if heading.dot(lay) < 0.0 { -heading } else { heading }
  restyle_in_sight(edit coat, comb, front, hair => {
    hair.grain.mix(tangent(hair.place, along), 0.8 * pressure_at(hair.place, comb, front))
  })

  :flattening(tangent(comb.center, lay.mix(along, 0.1)))
}

// The comb fades toward the ball's edge just as it does toward its own rim, since stopping dead
// would leave a crease. While the whole comb is in sight, its rim is always the nearer of the two.
fn pressure_at(place: Vector, comb: Patch, front: Vector) -> F64 {
  near_side = Patch { center: front, radius: pi / 2.0 }
  fade_width = (1.0 - flattening_core) * comb.radius
  toward_edge = near_side.strength_at(place, core: 1.0 - fade_width / near_side.radius)
  min(comb.strength_at(place, core: flattening_core), toward_edge)
}

// Evens out creases, by laying each hair along its neighbors.
fn soften(edit coat: Coat, comb: Patch, front: Vector) {
  claim differs_only_in(coat, old coat, comb) and differs_only_in_sight(coat, old coat, front)

  restyle_in_sight(edit coat, comb, front, hair => hair.grain)
}

fn restyle_in_sight(edit coat: Coat, comb: Patch, front: Vector, style: fn(Hair) -> Vector) {
  coat.restyle(comb, hair => if is_in_sight(hair.place, front) { style(hair) } else { none })
}

// Brings the cowlick at `from` to the middle of the comb, or onto its opposite if one is there.
fn drag(edit coat: Coat, comb: Patch, kind: Kind, from: Vector) -> Grip {
  claim differs_only_in(coat, old coat, comb)

  // The next step pulls at a place where there really is such a cowlick.
  claim if result is :dragging(_, at) {
    any cowlick in coat.cowlicks {
      cowlick.kind == kind
        and (identical(cowlick.place(), at) or at.dot(cowlick.place()) >= 0.06.cos())
    }
  }

  count = coat.cowlicks.size
  if catchable(coat, comb.center).first_where(near => near.kind != kind) is some(opposite) {
    _ = land(edit coat, comb, kind, from, opposite.place(), tried => tried.cowlicks.size < count)
    return :spent
  }

  place = land(edit coat, comb, kind, from, comb.center, tried => {
    tried.cowlicks.size <= count and nearest_in_teeth(tried, comb, kind) is not none
  })

  // If the cowlick didn't arrive, the comb goes on with the one that's in its teeth.
  held = nearest_in_teeth(coat, comb, kind) else return :spent
  landing = Patch { center: place, radius: cell_reach }
  has_arrived = coat.cowlicks_in(landing).any(near => near.kind == kind)
  :dragging(kind, if has_arrived { place } else { held.place() })
}

fn nearest_in_teeth(coat: Coat, comb: Patch, kind: Kind) -> Cowlick? {
  catchable(coat, comb.center).first_where(near => near.kind == kind)
}

// Moves a cowlick to `aim`, or just beside it if only that leaves the coat tidy, and returns where
// it went. A cell has room for one cowlick, so landing right on another of its kind raises a pair.
fn land(
  edit coat: Coat,
  comb: Patch,
  kind: Kind,
  from: Vector,
  aim: Vector,
  is_tidy: fn(Coat) -> Bool,
) -> Vector {
  claim differs_only_in(coat, old coat, comb)

  for place in places_round(aim, from) {
    var tried = copy coat
    tease(edit tried, comb, kind, from, place)
    if is_tidy(tried) {
      coat = tried
      return place
    }
  }

  tease(edit coat, comb, kind, from, aim)
  aim
}

// The nearest come first, and each ring of them starts on the side toward `from`.
fn places_round(aim: Vector, from: Vector) -> List<Vector> {
  back = tangent(aim, from)
  aside = aim.cross(back)
  ways = [back, back + aside, back - aside, aside, -aside, aside - back, -aside - back, -back]
  [aim] + sidesteps.flat_map(length => ways.map(way => walk(aim, way, length)))
}
