// Strokes at the edge of the ball, as the player sees it.
import math { pi, tau }
import random
import vectors { vec2 }
import ./coat { Coat }
import ./comb { Stroke, would_catch }
import ./helpers { move_in_sight, press_in_sight, windswept }
import ./skin { skin }
import ./sphere { Vector, random_place, walk }
import ./viewpoint { Point, Viewpoint }

// Follows a pointer along a path on the stage, which may leave the ball and come back.
fn combed(before: Coat, viewpoint: Viewpoint, path: [Point]) -> Coat {
  var coat = copy before, was_on_ball = true
  start = viewpoint.place_under(path[0]) else panic("a stroke starts on the ball")
  var stroke = Stroke(coat, start, viewpoint.front)
  for leg in 1..path.size {
    hops = 1 + ((path[leg] - path[leg - 1]).length() / 0.003).to_int_clamped(0, 9999)
    for hop in 1..=hops {
      under = viewpoint.place_under(path[leg - 1].mix(path[leg], F64(hop) / F64(hops)))
      if under is some(place) {
        if was_on_ball {
          stroke.move_to(edit coat, place, viewpoint.front)
        } else {
          stroke.resume_at(place)
        }
      }

      was_on_ball = under is not none
    }
  }

  coat
}

fn polar(radius: F64, angle: F64) -> Point { vec2(angle.cos(), angle.sin()) * radius }

// The least height above the plane of the edge at which a hair has changed. Behind it is negative.
fn margin(before: Coat, after: Coat, front: Vector) -> F64 {
  var least = F64.infinity()
  for root, place in skin.roots {
    if after.angles[root] != before.angles[root] { least = min(least, place.dot(front)) }
  }

  least
}

// The columns say how many of this file's 200 strokes raise a pair, on groomed and on windswept
// fur, with a comb that reaches round the edge at its full strength.
table Route    | groomed: Int | windswept: Int {
  straight_out | 19           | 21
  dragging_out | 0            | 0
  along_edge   | 74           | 48
  glancing     | 28           | 40
  scrubbing    | 12           | 14
}

// Each corner is a distance from the middle of the stage, and an angle.
table corners_of(route: Route) -> List<(F64, F64)> {
  :straight_out or :dragging_out => [(0.0, 0.0), (1.2, 0.0)]
  :along_edge                    => [(0.0, 0.0), (1.1, 0.0)] + [0.0, 0.25, 0.0, -0.25, 0.0].map(angle => (0.995, angle))
  :glancing                      => [(0.97, 0.0), (1.1, 0.7)]
  :scrubbing                     => [0.0, 0.1, 0.2].flat_map(angle => [(0.6, angle), (1.1, angle)])
}

data Trial { before: Coat, after: Coat, front: Vector }

fn run_off_edge(seed: Int, route: Route, is_windswept: Bool) -> Trial {
  var rng = random.new(seed)
  before = if is_windswept { windswept(edit rng) } else { Coat.groomed(random_place(edit rng)) }
  front = if route == :dragging_out { before.cowlicks[0].place() } else { random_place(edit rng) }
  bearing = tau * rng.float()
  path = corners_of(route).map(((radius, angle)) => polar(radius, bearing + angle))
  Trial { after: combed(before, Viewpoint.facing(front), path), before, front }
}

test "a stroke that runs off the ball changes hair close to the edge, and none behind it" (
  seed: u32,
  route: Route,
) {
  trial = run_off_edge(seed, route, is_windswept: true)
  expect 0.0 <= margin(trial.before, trial.after, trial.front) < 0.1
  expect trial.after.count(:whorl) - trial.after.count(:parting) == 2
}

test "a hair that's exactly on the edge counts as in sight" {
  trial = run_off_edge(9, :dragging_out, is_windswept: true)
  expect margin(trial.before, trial.after, trial.front) == 0.0
}

test "stopping at the edge raises no more pairs than reaching round it would" {
  set_time_limit(3m)
  route = each(Route.all)
  (is_windswept, most) = each((false, route.groomed), (true, route.windswept))
  var raised = 0
  for seed in 0..200 {
    trial = run_off_edge(seed, route, is_windswept)
    if trial.after.cowlicks.size > trial.before.cowlicks.size { raised += 1 }
  }

  expect raised <= most
}

test "turning the ball under a comb at its edge changes no hair that's then behind it" (seed: u32) {
  var rng = random.new(seed)
  var coat = windswept(edit rng)
  start = coat.cowlicks[0].place()
  var viewpoint = Viewpoint.facing(walk(start, random_place(edit rng), 1.2 + 0.36 * rng.float()))
  point = viewpoint.see(start).xy()
  push = polar(0.02, tau * rng.float())
  var stroke = Stroke(coat, start, viewpoint.front)
  for _ in 0..30 {
    viewpoint = viewpoint.turned(push)
    before = copy coat
    place = viewpoint.place_under(point) else panic("that's on the ball")
    stroke.move_to(edit coat, place, viewpoint.front)
    expect margin(before, coat, viewpoint.front) >= 0.0
  }
}

test "a comb that only just clears the edge does exactly what it would in the middle" (seed: u32) {
  var rng = random.new(seed)
  var at_edge = windswept(edit rng)
  var in_middle = copy at_edge
  start = if rng.chance(0.5) { at_edge.cowlicks[0].place() } else { random_place(edit rng) }
  toward = at_edge.cowlicks[1].place()
  farthest = pi / 2.0 - 0.302
  var edge_stroke = Stroke(at_edge, start, front: walk(start, random_place(edit rng), farthest))
  var middle_stroke = press_in_sight(in_middle, start)
  for step in 1..=40 {
    place = walk(start, toward, 0.03 * F64(step) + 0.001)
    edge_stroke.move_to(edit at_edge, place, front: walk(place, random_place(edit rng), farthest))
    move_in_sight(edit middle_stroke, edit in_middle, place)
    expect at_edge == in_middle and edge_stroke == middle_stroke
  }
}

test "the cowlick that's offered is the one that's caught, and none is by the edge" (seed: u32) {
  var rng = random.new(seed)
  coat = windswept(edit rng)
  cowlick = coat.cowlicks[0]
  for (depth, is_caught) in [(0.0, false), (0.2, false), (0.302, true), (1.0, true)] {
    front = walk(cowlick.place(), random_place(edit rng), pi / 2.0 - depth)
    grip = Stroke(coat, cowlick.place(), front).grip
    expect (grip == :dragging(cowlick.kind, cowlick.place())) == is_caught
    expect would_catch(coat, cowlick.place(), front) == if is_caught { some(cowlick) } else { none }
  }
}
