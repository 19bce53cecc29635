// The ball as it is now, and the comb that's working on it.
import vectors { vec2, vec3 }
import ../rules/comb { Stroke, differs_only_along, would_catch }
import ../rules/cowlicks { Cowlick }
import ../rules/gust { Gust, is_windy }
import ../rules/skin { skin }
import ../rules/sphere { Vector, distance }
import ../rules/viewpoint { Point, Viewpoint }
import ./hairdo
import ./sound

// The comb follows the pointer in hops no longer than this, however fast that moves.
const longest_hop = 0.02
const puff_seconds = 0.7

pub var viewpoint = Viewpoint.facing(vec3(0.0, 0.0, 1.0))

// The sum of the player's own turns, which leaves out any swing toward a camera.
pub var turned_by_hand = vec2(0.0, 0.0)

pub var comb_point: Point? = none
pub var comb_heading = vec2(0.0, -1.0)
pub var stroke: Stroke? = none

// What put the comb down last. While that stroke lasts, nothing else may move or lift the comb.
pub type Hand = keyboard | pointer(id: Int)

pub var holder = Hand.keyboard

// Where the comb has just canceled a pair. `age` runs from 0 to 1.
pub data Puff { place: Vector, age: F64 = 0.0 }

pub var puffs: List<Puff> = []

pub var gusts: List<Gust> = []

// The place that's swinging round to the front by itself.
var swing_target: Vector? = none

// A stroke is never more than a step from the comb that's drawn, whatever has moved or turned.
tested claim if @stroke is some(stroke) {
  @swing_target is none
    and @comb_point is some(point)
    and if @viewpoint.place_under(point) is some(place) { distance(stroke.place, place) < 0.0301 }
}

pub fn advance(seconds: F64) {
  // As time passes, no hair moves unless a gust is blowing on it.
  claim every root, place in skin.roots {
    hairdo.coat.angles[root] == (old hairdo.coat).angles[root] or is_windy(place, old @gusts)
  }

  swing(seconds)
  age_puffs(edit @puffs, seconds)

  // Editing the coat makes each card rate it again, even if no hair has moved.
  if not @gusts.is_empty() { hairdo.blow(edit @gusts, seconds) }
}

fn age_puffs(edit showing: List<Puff>, seconds: F64) {
  for edit puff in showing { puff.age += seconds / puff_seconds }
  showing.retain(puff => puff.age < 1.0)
}

pub fn add_gust(gust: Gust) {
  @gusts.push(gust)
  sound.play(:gust)
}

pub fn groom() {
  hairdo.groom(@viewpoint.right)
  @gusts = []
}

pub fn bring_round(place: Vector) {
  claim hairdo.coat == old hairdo.coat and @stroke is none

  lift_comb()
  @swing_target = place
}

// The place that will be in front once the ball is at rest.
pub fn destination() -> Vector { @swing_target else @viewpoint.front }

fn swing(seconds: F64) {
  target = @swing_target else return
  @viewpoint = @viewpoint.turned_toward(target, share: 1.0 - (-11.0 * seconds).exp())
  if distance(@viewpoint.front, target) < 0.005 { @swing_target = none }
}

// The cowlick that the comb is dragging, or would drag if it were put down.
pub fn caught() -> Cowlick? {
  if @stroke is some(stroke) and stroke.grip is not :dragging(_, _) { return none }
  would_catch(hairdo.coat, try @viewpoint.place_under(try @comb_point), @viewpoint.front)
}

pub fn is_comb_on_ball() -> Bool {
  @comb_point is some(point) and @viewpoint.place_under(point) is not none
}

pub fn is_another_combing(hand: Hand) -> Bool { @stroke is not none and @holder != hand }

// Returns false if the point is off the ball.
pub fn press_comb(point: Point, hand: Hand) -> ignorable Bool {
  claim hairdo.coat == old hairdo.coat

  place = @viewpoint.place_under(point) else return false
  @comb_point = point
  @swing_target = none
  @stroke = Stroke(hairdo.coat, place, @viewpoint.front)
  @holder = hand
  true
}

pub fn move_comb(target: Point) {
  claim if old @stroke is none { hairdo.coat == old hairdo.coat and @stroke is none }

  start = @comb_point else target
  hops = count_hops(target - start)
  for hop in 1..=hops { hop_to(start.mix(target, F64(hop) / F64(hops))) }
  steer_comb(target - start)
}

// The comb swings round gradually, so that a shaky hand doesn't spin it.
fn steer_comb(movement: Point) {
  @comb_heading = (@comb_heading * 0.08 + movement).normalize() else @comb_heading
}

fn hop_to(point: Point) {
  claim if old @stroke is none { hairdo.coat == old hairdo.coat and @stroke is none }

  was_on_ball = is_comb_on_ball()
  @comb_point = point
  place = @viewpoint.place_under(point) else return
  count_before = hairdo.coat.cowlicks.size
  comb_to(place, was_on_ball)
  if hairdo.coat.cowlicks.size < count_before {
    @puffs.push(Puff { place })
    sound.play(:pop)
  }
}

fn comb_to(place: Vector, was_on_ball: Bool) {
  // Hair changes only if the comb is down and on the ball, and then only on its way to the place.
  claim if was_on_ball and old @stroke is some(stroke) {
    differs_only_along(hairdo.coat, old hairdo.coat, stroke.place, place)
  } else {
    hairdo.coat == old hairdo.coat
  }

  // No hair changes that's out of sight.
  claim every root, root_place in skin.roots {
    @viewpoint.see(root_place).z >= 0.0
      or hairdo.coat.angles[root] == (old hairdo.coat).angles[root]
  }

  // A comb that comes back onto the ball starts from there, and not from where it went off.
  claim if not was_on_ball and @stroke is some(stroke) { identical(stroke.place, place) }

  if edit @stroke is some(stroke) {
    if was_on_ball {
      hairdo.comb_to(edit stroke, place, @viewpoint.front)
    } else {
      stroke.resume_at(place)
    }
  }
}

pub fn lift_comb() { @stroke = none }

pub fn put_comb_away() {
  claim hairdo.coat == old hairdo.coat and @stroke is none

  lift_comb()
  @comb_point = none
}

// If the comb is down, the fur that passes under it is combed.
pub fn turn(push: Point) {
  claim if old @stroke is none { hairdo.coat == old hairdo.coat and @stroke is none }

  @swing_target = none
  @turned_by_hand += push
  hops = count_hops(push)
  for _ in 0..hops {
    @viewpoint = @viewpoint.turned(push / F64(hops))
    if @comb_point is some(point) { hop_to(point) }
  }

  if @stroke is not none { steer_comb(-push) }
}

fn count_hops(movement: Point) -> Int {
  1 + (movement.length() / longest_hop).to_int_clamped(0, 1000)
}
