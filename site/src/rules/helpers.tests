// Coats and measures that the rules' tests share.
import random { Rng }
import ./coat { Coat }
import ./gust { Gust }
import ./sphere { Vector, random_place }

// A coat after six gusts, which is about as untidy as a shoot leaves it.
pub fn windswept(edit rng: Rng) -> Coat {
  var coat = Coat.groomed(random_place(edit rng))
  for _ in 0..6 { blow_out(Gust(random_place(edit rng), edit rng), edit coat) }
  coat
}

pub fn blow_out(take gust: Gust, edit coat: Coat) {
  while not gust.is_over() { gust.blow(edit coat, 1.0) }
}

// The distance along the ball, worked out from the chord so as to share nothing with the code's.
pub fn arc(a: Vector, b: Vector) -> F64 { 2.0 * min((a - b).length() / 2.0, 1.0).asin() }
