// Works out the shape of the lock of fur that grows from each root, as it's seen on the stage.
import vectors { vec3 }
import ../rules/coat { Coat }
import ../rules/skin { RootId, root_count, skin }
import ../rules/sphere { Vector }
import ../rules/viewpoint { Viewpoint }

// Locks from just beyond the edge of the ball still show over it.
const hidden_depth = -0.15

const lamp = vec3(-0.45, 0.6, 0.66)

// `curl` is how quickly the hair turns as you follow it, and `ruffle` runs from 0 where the fur is
// smooth to 1 at a cowlick.
pub data Lock { root: RootId, place: Vector, hair: Vector, curl: F64 = 0.0, ruffle: F64 = 0.0 }

pub fn visible_locks(coat: Coat, viewpoint: Viewpoint) -> List<Lock> {
  var locks = List.filled_by(root_count, root => Lock {
    root,
    place: viewpoint.see(skin.roots[root]),
    hair: viewpoint.see(coat.hair(root)),
  })

  for side in skin.sides {
    if locks[side.from].place.z < hidden_depth { continue }
    lean_toward(edit locks, side.from, side.to)
    lean_toward(edit locks, side.to, side.from)
  }

  locks.retain(lock => lock.place.z >= hidden_depth)
  locks
}

// Adds what one of a lock's six neighbors says about its curl and its ruffle.
fn lean_toward(edit locks: [Lock], root: RootId, neighbor: RootId) {
  offset = locks[neighbor].place - locks[root].place
  change = locks[neighbor].hair - locks[root].hair
  edit lock = locks[root]
  lock.curl += change.dot(lock.leftward()) * lock.hair.dot(offset) / (3.0 * offset.length_squared())
  lock.ruffle = min(lock.ruffle + change.length_squared() / 6.0, 1.0)
}

pub fn Lock.leftward(self) -> Vector { @place.cross(@hair) }

// From 0 to 1. Hair shines where it lies across the light, which makes each stroke show.
pub fn Lock.brightness(self) -> F64 {
  glint = lamp + vec3(0.0, 0.0, 1.0)
  sheen = (1.0 - (@hair.dot(glint) / glint.length()).powi(2)).powi(8)
  lit = 0.62 + 0.38 * @place.dot(lamp)
  lit * (0.72 + 0.2 * sheen - 0.1 * @hair.dot(lamp)) * (1.0 - 0.3 * @ruffle)
}
