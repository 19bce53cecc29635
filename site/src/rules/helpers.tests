// Coats and measures that the rules' tests share.
import random { Rng }
import vectors { vec3 }
import ./assignments { Assignment }
import ./bookings { Booking }
import ./coat { Coat }
import ./comb { Stroke }
import ./gust { Gust }
import ./photo { Photo }
import ./sheet { Sheet }
import ./shoot { Shoot }
import ./sphere { Compass, Patch, Vector, random_place, walk }

pub const groomed = Coat.groomed(vec3(1.0, 0.0, 0.0))

// A coat after six gusts, which is about as untidy as a shoot leaves it.
pub fn windswept(edit rng: Rng) -> Coat {
  var coat = Coat.groomed(random_place(edit rng))
  for _ in 0..6 { blow_out(Gust(random_place(edit rng), edit rng), edit coat) }
  coat
}

pub fn blow_out(take gust: Gust, edit coat: Coat) {
  while not gust.is_over() { gust.blow(edit coat, 1.0) }
}

// These two face the comb first, so that a stroke can go anywhere without meeting the ball's edge.
pub fn press_in_sight(coat: Coat, place: Vector) -> Stroke { Stroke(coat, place, front: place) }

pub fn move_in_sight(edit stroke: Stroke, edit coat: Coat, target: Vector) {
  halfway = (stroke.place + target).normalize_or_zero()
  stroke.move_to(edit coat, target, front: halfway)
}

// The distance along the ball, worked out from the chord so as to share nothing with the code's.
pub fn arc(a: Vector, b: Vector) -> F64 { 2.0 * min((a - b).length() / 2.0, 1.0).asin() }

// Drags the cowlick at one place to another, while the ball turns to keep the comb in front.
pub fn drag_across(edit coat: Coat, from: Vector, to: Vector) {
  var stroke = press_in_sight(coat, from)
  while arc(stroke.place, to) > 0.031 {
    move_in_sight(edit stroke, edit coat, walk(stroke.place, to, 0.031))
  }
}

// The next drag toward a coat with no parting, and a whorl at each home.
pub fn next_chore(coat: Coat, homes: (Vector, Vector)) -> (Vector, Vector)? {
  whorls = coat.cowlicks.filter(cowlick => cowlick.kind == :whorl).map(whorl => whorl.place())
  if coat.cowlicks.first_where(cowlick => cowlick.kind == :parting) is some(parting) {
    nearest =
      try whorls.min_by(whorl => (1e6 * arc(whorl, parting.place())).to_int_clamped(0, 1 << 30))
    return (parting.place(), nearest)
  }

  [one, other] = whorls else panic("two whorls always remain")
  (first, second) = if arc(one, homes.0) < arc(other, homes.0) {
    (one, other)
  } else {
    (other, one)
  }

  [(first, homes.0), (second, homes.1)].first_where(((whorl, home)) => arc(whorl, home) > 0.1)
}

// Two places that are both within half a radian of this one, and clear of each other.
pub fn homes_near(center: Vector) -> (Vector, Vector) {
  east = Compass.at(center).east
  (walk(center, east, 0.25), walk(center, east, -0.25))
}

// The second in which each thing happened in a shoot. A scrum has one arrival.
pub data Diary {
  arrivals: List<Int> = [],
  gusts: List<Int> = [],
  photos: List<Int> = [],
  // Whether any frame had no camera waiting, before the shoot was over.
  has_lull: Bool = false,
}

// Plays frames of these lengths on a groomed coat, with a call in the first frame of each second
// that's in `calls`. The diary leaves out a gust that a Press Day photographer brings, which
// depends on the coat and not on the clock.
pub fn diary_of(assignment: Assignment, seed: Int, frames: [F64], calls: [Int] = []) -> Diary {
  var shoot = Shoot(assignment, seed), diary = Diary {}, last_second = -1
  for frame in frames {
    happenings = shoot.advance(groomed, frame)
    second = shoot.seconds.floor().to_int() else panic("the time is finite")
    for happening in happenings {
      match happening {
        :arrival(_) => diary.arrivals.push(second)
        :photo(_) => diary.photos.push(second)
        :gust(gust) => if not is_brought_by_camera(gust, shoot) { diary.gusts.push(second) }
      }
    }

    if second > last_second and calls.has(second) {
      for _ in shoot.call_for_photo(groomed) { diary.photos.push(second) }
    }

    if shoot.cameras.is_empty() != shoot.is_over() { diary.has_lull = true }
    last_second = second
  }

  diary
}

fn is_brought_by_camera(gust: Gust, shoot: Shoot) -> Bool {
  patches = shoot.cameras.map(camera => camera.patch) + shoot.photos.map(shot => shot.patch)
  shoot.assignment == :press_day and patches.any(patch => patch.center == gust.center)
}

// A sheet whose photos earn these stars, as in "333300000000".
pub fn sheet_of(assignment: Assignment, stars: Str) -> Sheet {
  photos = List.filled_by(stars.size, i => {
    sample = samples[stars[i].to_digit(10) else panic("that's a digit")]
    Photo(Booking.all[i].magazine, sample.coat, sample.patch)
  })

  Sheet { assignment, photos }
}

// A photo of each verdict, from no stars to three.
const samples = [
  photo_near_whorl(0.0), ruffled_photo(), photo_near_whorl(0.41), photo_near_whorl(1.5),
]

fn photo_near_whorl(away: F64) -> Photo {
  coat = Coat.groomed(vec3(0.0, 1.0, 0.0))
  center = walk(coat.cowlicks[0].place(), vec3(0.0, 0.0, 1.0), away)
  Photo("", coat, Patch { center, radius: 0.4 })
}

fn ruffled_photo() -> Photo {
  coat = Coat(place => vec3(if place.x > 0.01 { 0.866 } else { -0.866 }, 0.5, 0.0))
  Photo("", coat, Patch { center: vec3(0.0, 0.0, 1.0), radius: 0.4 })
}
