// Calling for a photo before its time is up.
import random
import vectors { vec3 }
import ./assignments { Assignment }
import ./bookings { Booking }
import ./coat { Coat }
import ./helpers { windswept }
import ./photo { rate }
import ./shoot { Shoot }

const groomed = Coat.groomed(vec3(1.0, 0.0, 0.0))

// The second in which each thing happened. A scrum has one arrival.
data Diary { arrivals: List<Int> = [], gusts: List<Int> = [], photos: List<Int> = [] }

// Plays a shoot, with a call at the start of each of these seconds. The diary leaves out a gust
// that a Press Day photographer brings, which depends on the coat and not on the clock.
fn play(assignment: Assignment, seed: Int, calls: [Int]) -> Diary {
  var shoot = Shoot(assignment, seed), diary = Diary {}
  for tick in 0..130 * 16 {
    second = tick / 16
    for happening in shoot.advance(groomed, if tick == 0 { 0.0 } else { 1.0 / 16.0 }) {
      match happening {
        :arrival(_) => diary.arrivals.push(second)
        :photo(_) => diary.photos.push(second)
        :gust(gust) => {
          patches = shoot.cameras.map(camera => camera.patch) + shoot.photos.map(shot => shot.patch)
          if patches.all(patch => patch.center != gust.center) { diary.gusts.push(second) }
        }
      }
    }

    if tick % 16 == 0 and calls.has(second) {
      for _ in shoot.call_for_photo(groomed) { diary.photos.push(second) }
    }
  }

  diary
}

test "on Press Day a call fires one camera, and the others keep their timetable" {
  diary = play(:press_day, each(0..4), calls: [6, 9, 42, 85, 87])
  expect diary.photos == [6, 28, 39, 42, 56, 63, 69, 75, 81, 85, 87, 100]
  expect diary.arrivals == [0, 13, 23, 32, 40, 47, 53, 59, 65, 81, 82, 83]
  expect diary.gusts == [18, 28, 38, 48, 58, 68, 78, 88, 98]
}

test "a call fires a whole scrum, whose gusts still blow, and the next comes no sooner" (
  seed: u32,
) {
  expect play(:red_carpet, seed, calls: [5, 7, 95]) == Diary {
    arrivals: [0, 40, 80],
    gusts: [0, 10, 20, 40, 50, 60, 80, 90],
    photos: [5, 5, 5, 80, 80, 80, 80, 95, 95, 95, 95, 95],
  }
}

test "a call never brings a camera or a gust forward, or holds one back" (seed: u32) {
  var rng = random.new(seed)
  assignment = Assignment.all[rng.below(3)]
  alone = play(assignment, seed, calls: [])
  called = play(assignment, seed, calls: List.filled_by(rng.below(40), _ => rng.below(120)))
  expect called.arrivals == alone.arrivals and called.photos.size == 12
  for i, second in called.photos { expect second <= alone.photos[i] }

  // The wind drops when the shoot is over.
  end = called.photos[11]
  expect called.gusts.filter(second => second < end) == alone.gusts.filter(second => second < end)
  expect called.gusts.all(second => second <= end)
}

test "called photos get their cards' ratings, come in order, and never pass all six" {
  assignment = each(Assignment.all)
  var rng = random.new(each(0..3)), shoot = Shoot(assignment, rng.below(1000))
  while not shoot.is_over() {
    _ = shoot.advance(groomed, 5.0)
    if shoot.cameras.is_empty() { continue }
    coat = windswept(edit rng)
    cards = shoot.cameras.map(camera => rate(coat, camera.patch))
    ratings = shoot.call_for_photo(coat).map(photo => photo.rating)
    expect ratings == if assignment == :press_day { cards[..1] } else { cards[..] }
    expect ratings.size < 6 or ratings.any(rating => rating.verdict == :disaster)
  }

  expect shoot.photos.map(photo => photo.magazine[..]) == Booking.all.map(one => one.magazine)
  expect shoot.call_for_photo(groomed).is_empty() and shoot.photos.size == 12
}
