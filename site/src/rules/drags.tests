// What a drag promises when there are other cowlicks in its way.
import random
import ./coat { Coat }
import ./comb { under_comb }
import ./cowlicks { Cowlick, Kind }
import ./gust { Gust }
import ./helpers { arc, blow_out, move_in_sight, press_in_sight, windswept }
import ./lessons { have_last_two_met }
import ./sphere { Vector, random_place, walk }
import ./tease { tease }

fn cowlicks_near(coat: Coat, place: Vector, reach: F64) -> List<Cowlick> {
  coat.cowlicks.filter(cowlick => arc(cowlick.place(), place) < reach)
}

fn has_near(coat: Coat, kind: Kind, place: Vector, reach: F64) -> Bool {
  cowlicks_near(coat, place, reach).any(cowlick => cowlick.kind == kind)
}

// One step of a drag, which left the comb at `place`.
data Step { kind: Kind, place: Vector, before: Coat, after: Coat, is_spent: Bool }

// Drags one cowlick of a windswept coat toward another, for 1.8 radians or until it's spent.
fn drag_at_random(seed: Int) -> List<Step> {
  var rng = random.new(seed), steps = List<Step>()
  var coat = windswept(edit rng)
  caught = coat.cowlicks[rng.below(coat.cowlicks.size)]
  toward = coat.cowlicks[rng.below(coat.cowlicks.size)].place()
  var stroke = press_in_sight(coat, caught.place())
  for i in 1..=60 {
    before = copy coat
    move_in_sight(edit stroke, edit coat, walk(caught.place(), toward, 0.03 * F64(i) + 0.001))
    is_spent = stroke.grip == :spent
    steps.push(Step { kind: caught.kind, place: stroke.place, before, after: coat, is_spent })
    if is_spent { break }
  }

  steps
}

fn Step.meets_opposite(self) -> Bool {
  cowlicks_near(@before, @place, 0.12).any(cowlick => cowlick.kind != @kind)
}

fn Step.meets_like(self) -> Bool {
  cowlicks_near(@before, @place, 0.15).count(cowlick => cowlick.kind == @kind) > 1
}

test "a dragged cowlick keeps up with the comb until its opposite is in the teeth" (seed: u32) {
  for step in drag_at_random(seed) {
    expect step.is_spent == step.meets_opposite()
    expect step.is_spent or has_near(step.after, step.kind, step.place, 0.12)
  }
}

test "a drag keeps hold of the whorl that's left, when one of two cancels beside the comb" {
  expect drag_at_random(2557938280).all(step => step.is_spent == step.meets_opposite())
}

test "in 150 drags, none raises a pair, and each that meets its opposite cancels it" {
  set_time_limit(2m)
  var canceled = 0
  for seed in 0..150 {
    for step in drag_at_random(seed) {
      lost = step.before.cowlicks.size - step.after.cowlicks.size

      // Another pair that's all but touching may cancel as the comb goes by.
      expect lost == 2 or (lost == 0 and not step.is_spent)
      if step.is_spent { canceled += 1 }
    }
  }

  expect canceled > 60
}

// About one meeting in 3,000 goes like this.
test "canceling a pair in ruffled fur can raise another, but only under the comb" {
  last = drag_at_random(each(8668, 9259)).last() else panic("a drag has a step")
  expect last.is_spent and not last.meets_like()
  gone = last.before.cowlicks.filter(cowlick => not last.after.cowlicks.has(cowlick))
  raised = last.after.cowlicks.filter(cowlick => not last.before.cowlicks.has(cowlick))
  expect gone.size == 2 and gone == cowlicks_near(last.before, last.place, 0.12)
  expect raised.size == 2 and raised == cowlicks_near(last.after, last.place, 0.3)
}

// About one drag in 900 has a step like this, in fur so twisted that no sidestep helps.
test "a drag through ruffled fur can raise a pair, but only under the comb" {
  (seed, raised) = each((510, 2), (5719, 4))
  steps = drag_at_random(seed)
  step = steps.first_where(step => step.after.cowlicks.size > step.before.cowlicks.size)
    else panic("this drag raises a pair")
  near = (cowlicks_near(step.before, step.place, 0.3), cowlicks_near(step.after, step.place, 0.3))
  expect step.after.cowlicks.size == step.before.cowlicks.size + raised
    and near.1.size == near.0.size + raised
}

// Drags one of the last two whorls onto the other by a random route, and then `beyond` it. Returns
// the coat, and where the other was.
fn bring_last_two_together(seed: Int, beyond: F64) -> (Coat, Vector) {
  var rng = random.new(seed)
  var coat = Coat.groomed(random_place(edit rng))
  (one, other) = (coat.cowlicks[0].place(), coat.cowlicks[1].place())
  halfway = walk(one, random_place(edit rng), 1.57)
  var stroke = press_in_sight(coat, one)
  move_in_sight(edit stroke, edit coat, halfway)
  move_in_sight(edit stroke, edit coat, walk(other, halfway, -beyond))
  (coat, other)
}

fn tally(coat: Coat) -> (Int, Int) { (coat.count(:whorl), coat.count(:parting)) }

test "the last two end side by side, if one is let go right on the other" {
  set_time_limit(2m)
  var tallies = List<(Int, Int)>()
  for seed in 0..40 {
    (coat, place) = bring_last_two_together(seed, beyond: 0.0)
    expect cowlicks_near(coat, place, 0.2) == coat.cowlicks
    if not tallies.has(tally(coat)) { tallies.push(tally(coat)) }
  }

  expect tallies == [(2, 0)]
}

test "the last two stay two, if the drag stops short or carries on through" {
  (coat, _) = bring_last_two_together(each(0..20), beyond: each(-0.2, 0.5))
  expect tally(coat) == (2, 0)
}

test "the comb keeps hold of one of the last two while it's rubbed over the other" (seed: u32) {
  (together, other) = bring_last_two_together(seed, beyond: -0.3)
  var coat = copy together, rng = random.new(seed)
  one = coat.cowlicks.first_where(cowlick => arc(cowlick.place(), other) > 0.15)
    else panic("the drag stopped short")
  var stroke = press_in_sight(coat, one.place())
  for _ in 0..6 {
    move_in_sight(edit stroke, edit coat, walk(other, random_place(edit rng), 0.2 * rng.float()))
    expect tally(coat) == (2, 0) and stroke.grip is :dragging(:whorl, _)
  }
}

// Pushes the last two closer than a drag would. They may then show as three round a parting.
fn force_last_two_together(seed: Int) -> Coat {
  (together, place) = bring_last_two_together(seed, beyond: 0.0)
  var coat = copy together
  tease(
    edit coat,
    under_comb(place),
    :whorl,
    together.cowlicks[0].place(),
    together.cowlicks[1].place(),
  )
  coat
}

expect List.filled_by(20, seed => tally(force_last_two_together(seed))).count(it => it == (3, 1))
  >= 5

test "another stroke undoes a knot, from whichever of its cowlicks it starts" {
  seed = each(0..20)
  knotted = force_last_two_together(seed)
  if tally(knotted) == (2, 0) { return }
  var rng = random.new(seed)
  for caught in knotted.cowlicks {
    var coat = copy knotted
    var stroke = press_in_sight(coat, caught.place())
    move_in_sight(edit stroke, edit coat, walk(caught.place(), random_place(edit rng), 0.5))
    expect tally(coat) == (2, 0)
  }
}

test "the last two have met once they're close, even in a knot" {
  (beyond, have_met) = each((0.0, true), (-0.4, false))
  seed = each(0..10)
  (coat, _) = bring_last_two_together(seed, beyond)
  expect have_last_two_met(coat) == have_met
  expect have_last_two_met(force_last_two_together(seed))
}

test "two whorls that meet aren't the last two, while there's a pair somewhere else" {
  (together, place) = bring_last_two_together(each(0..4), beyond: 0.0)
  var coat = copy together, rng = random.new(0)
  blow_out(Gust(-place, edit rng), edit coat)
  expect not have_last_two_met(coat)
}
