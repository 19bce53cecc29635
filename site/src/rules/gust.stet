// A gust pulls a whorl and a parting out of the fur, and drives them apart.
import random { Rng }
import ./coat { Coat, differs_only_in }
import ./cowlicks { Kind }
import ./skin { skin }
import ./sphere { Patch, Vector, random_place, tangent, walk }
import ./tease { tease }

pub const gust_radius = 0.62

// How far each of the pair ends up from the center.
const spread = 0.26
const gust_seconds = 1.2

// `progress` runs from 0 to 1.
pub data Gust { center: Vector, heading: Vector, progress: F64 = 0.0 }

pub fn Gust.new(center: Vector, edit rng: Rng) -> Gust {
  Gust { center, heading: tangent(center, random_place(edit rng)) }
}

pub fn Gust.patch(self) -> Patch {
  // The claims about the wind allow it anything in this patch, so its size has its own figure.
  claim identical(result.center, @center) and result.radius <= 0.62

  Patch { center: @center, radius: gust_radius }
}

pub fn Gust.is_over(self) -> Bool { @progress >= 1.0 }

pub fn Gust.blow(edit self, edit coat: Coat, seconds: F64) {
  claim differs_only_in(coat, old coat, old @patch())
  claim identical(@patch(), old @patch())

  next = min(@progress + seconds / gust_seconds, 1.0)
  tease(edit coat, @patch(), :whorl, @place_of(:whorl, @progress), @place_of(:whorl, next))
  tease(edit coat, @patch(), :parting, @place_of(:parting, @progress), @place_of(:parting, next))
  @progress = next
}

fn Gust.place_of(self, kind: Kind, progress: F64) -> Vector {
  walk(@center, @heading, F64(kind.sign) * spread * progress)
}

pub fn blow_gusts(edit blowing: List<Gust>, edit blown: Coat, seconds: F64) {
  claim every root, place in skin.roots {
    blown.angles[root] == (old blown).angles[root] or is_windy(place, old blowing)
  }

  for edit gust in blowing { gust.blow(edit blown, seconds) }
  blowing.retain(gust => not gust.is_over())
}

pub spec fn is_windy(place: Vector, blowing: [Gust]) -> Bool {
  any gust in blowing { gust.patch().covers(place) }
}
