// Moving a cowlick, which both the comb and the wind do.
import ./coat { Coat, differs_only_in }
import ./cowlicks { Kind }
import ./sphere { Compass, Patch, Vector, tangent }

// Both ends of a move have to be within this share of the patch's radius.
pub const core = 0.5

// Moves a cowlick by turning each hair through the angle that it sees between `from` and `to`. If
// there's none at `from`, one still arrives at `to`, and its opposite is left behind.
pub fn tease(edit coat: Coat, patch: Patch, kind: Kind, from: Vector, to: Vector) {
  claim differs_only_in(coat, old coat, patch)

  coat.restyle(patch, hair => {
    place = hair.place
    seen = facing(place, tangent(place, from)).angle_of(to)
    turn = seen * F64(kind.sign) * patch.strength_at(place, core)
    facing(place, hair.direction).direction(turn)
  })
}

fn facing(place: Vector, ahead: Vector) -> Compass {
  Compass { east: ahead, north: place.cross(ahead) }
}
