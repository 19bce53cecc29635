// Coats and measures that the rules' tests share.
import random { Rng }
import ./coat { Coat }
import ./comb { Stroke }
import ./gust { Gust }
import ./sphere { Vector, random_place }

// A coat after six gusts, which is about as untidy as a shoot leaves it.
pub fn windswept(edit rng: Rng) -> Coat {
  var coat = Coat.groomed(random_place(edit rng))
  for _ in 0..6 { blow_out(Gust(random_place(edit rng), edit rng), edit coat) }
  coat
}

pub fn blow_out(take gust: Gust, edit coat: Coat) {
  while not gust.is_over() { gust.blow(edit coat, 1.0) }
}

// These two face the comb first, so that a stroke can go anywhere without meeting the ball's edge.
pub fn press_in_sight(coat: Coat, place: Vector) -> Stroke { Stroke(coat, place, front: place) }

pub fn move_in_sight(edit stroke: Stroke, edit coat: Coat, target: Vector) {
  halfway = (stroke.place + target).normalize_or_zero()
  stroke.move_to(edit coat, target, front: halfway)
}

// The distance along the ball, worked out from the chord so as to share nothing with the code's.
pub fn arc(a: Vector, b: Vector) -> F64 { 2.0 * min((a - b).length() / 2.0, 1.0).asin() }
