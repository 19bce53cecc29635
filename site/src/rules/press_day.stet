// Where Press Day's cameras aim: each near a cowlick, and clear of those that are waiting.
import random { Rng }
import ./coat { Coat }
import ./sphere { Patch, Vector, keeps_clear, random_place, walk }

// There's at least this much fur between two patches, to leave cowlicks in.
const patch_gap = 0.3

// A patch isn't near a cowlick if the other cameras have them all covered.
pub data Aim { patch: Patch, is_near_cowlick: Bool }

// Returns none if the search for room was unlucky.
pub fn aim_lone_camera(coat: Coat, radius: F64, waiting: [Patch], edit rng: Rng) -> Aim? {
  near_cowlick = aim_at_cowlick(coat, radius, waiting, edit rng)
  center = near_cowlick else find_room(waiting, edit rng)
  if not keeps_clear(center, radius + patch_gap, waiting) { return none }
  Aim { patch: Patch { center, radius }, is_near_cowlick: near_cowlick is not none }
}

fn aim_at_cowlick(coat: Coat, radius: F64, waiting: [Patch], edit rng: Rng) -> Vector? {
  aside = random_place(edit rng)
  aims = coat.cowlicks.map(cowlick => walk(cowlick.place(), aside, 0.4 * radius))
  free = aims.filter(aim => keeps_clear(aim, radius + patch_gap, waiting))
  rng.choice(free)
}

// Of many places, this picks the one that's farthest from the other patches.
fn find_room(waiting: [Patch], edit rng: Rng) -> Vector {
  var best = random_place(edit rng)
  for _ in 0..100 {
    place = random_place(edit rng)
    if clearance(place, waiting) > clearance(best, waiting) { best = place }
  }

  best
}

// How far a place is from the rim of the nearest patch.
fn clearance(place: Vector, patches: [Patch]) -> F64 {
  var least = F64.infinity()
  for patch in patches { least = min(least, patch.distance_from_rim(place)) }

  least
}
