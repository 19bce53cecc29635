// The coat that the ball is wearing, and the three things that change it. Only this file can write
// the var, and none of its functions accepts a coat, so no other code can put an old one back.
// The claims in app.stet say who may call each of them.
import vectors { vec3 }
import ../rules/coat { Coat }
import ../rules/comb { Stroke, differs_only_along, differs_only_in_sight }
import ../rules/gust { Gust, blow_gusts }
import ../rules/sphere { Vector }

pub var coat = morning_coat()

// The coat that the page opens with. It has a pair in front, and one of the last two behind.
fn morning_coat() -> Coat {
  var tousled = Coat.groomed(vec3(0.8, 0.36, 0.48))
  var gust = Gust { center: vec3(-0.28, 0.0, 0.96), heading: vec3(0.96, 0.0, 0.28) }
  while not gust.is_over() { gust.blow(edit tousled, 1.0) }
  tousled
}

pub fn comb_to(edit stroke: Stroke, place: Vector, front: Vector) {
  claim differs_only_along(@coat, old @coat, old stroke.place, place)
  claim differs_only_in_sight(@coat, old @coat, front)

  stroke.move_to(edit @coat, place, front)
}

pub fn blow(edit gusts: List<Gust>, seconds: F64) { blow_gusts(edit gusts, edit @coat, seconds) }

pub fn groom(crown: Vector) { @coat = Coat.groomed(crown) }
