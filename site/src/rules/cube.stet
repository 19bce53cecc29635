// Where a scrum's cameras aim: each at a different face of an imaginary cube round the ball.
import random { Rng }
import ./skin { CellId, cell_center, cell_count }
import ./sphere { Patch, Vector, distance, random_place, tangent }

// A corner of the cube is 0.955 radians from the centers of its faces, so six of these just meet.
const patch_radius = 1.0

// There's room for a circle of this radius at the center of a face that has no camera.
const hiding_room = 0.5

pub type ScrumSize = Int where 3 <= it <= 6

pub fn aim_scrum(size: ScrumSize, edit rng: Rng) -> List<Patch> {
  claim result.size == size and every patch in result { patch.radius == 1.0 }
  claim if size <= 5 { has_blind_spot(result) } else { leaves_nowhere_to_hide(result) }

  front = random_place(edit rng)
  top = tangent(front, random_place(edit rng))
  right = top.cross(front)

  // Each is a quarter turn from the last, for a player who visits them in order.
  faces: List<Vector> = if size == 4 {
    [front, right, -front, -right]
  } else {
    [front, right, top, -front, -right, -top]
  }

  // The prover can't follow the turning of the cube, so the outcome is checked.
  patches = List.filled_by(size, i => Patch { center: faces[i], radius: patch_radius })
  is_sound = if size <= 5 { has_room_at(-top, patches) } else { covers_every_cell(patches) }
  if not is_sound { panic("a cube's faces are at right angles") }
  patches
}

fn has_room_at(place: Vector, patches: [Patch]) -> Bool {
  is_on_ball = (place.length() - 1.0).abs() < 1e-6
  is_on_ball and patches.all(patch => distance(place, patch.center) - patch.radius >= hiding_room)
}

fn covers_every_cell(patches: [Patch]) -> Bool {
  claim if result { leaves_nowhere_to_hide(patches) }

  for cell in 0..cell_count {
    if not patches.any(patch => patch.covers(cell_center(cell))) { return false }
  }

  true
}

pub spec fn has_blind_spot(patches: [Patch]) -> Bool {
  any place: Vector {
    (place.length() - 1.0).abs() < 1e-6
      and every patch in patches { distance(place, patch.center) - patch.radius >= 0.5 }
  }
}

pub spec fn leaves_nowhere_to_hide(patches: [Patch]) -> Bool {
  every cell: CellId {
    any patch in patches { patch.covers(cell_center(cell)) }
  }
}
