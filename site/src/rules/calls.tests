// Calling for a photo before its time is up.
import random
import ./assignments { Assignment }
import ./bookings { Booking }
import ./helpers { Diary, diary_of, groomed, windswept }
import ./photo { rate }
import ./shoot { Shoot }

// The first frame starts the shoot, and every sixteenth after it falls on a whole second.
const frames = List.filled_by(130 * 16, tick => if tick == 0 { 0.0 } else { 1.0 / 16.0 })

test "on Press Day a call fires one camera, and the others keep their timetable" {
  diary = diary_of(:press_day, each(0..4), frames, calls: [6, 9, 42, 85, 87])
  expect diary.photos == [6, 28, 39, 42, 56, 63, 69, 75, 81, 85, 87, 100]
  expect diary.arrivals == [0, 13, 23, 32, 40, 47, 53, 59, 65, 81, 82, 83]
  expect diary.gusts == [18, 28, 38, 48, 58, 68, 78, 88, 98]
}

test "a call fires a whole scrum, whose gusts still blow, and the next comes no sooner" (
  seed: u32,
) {
  expect diary_of(:red_carpet, seed, frames, calls: [5, 7, 95]) == Diary {
    arrivals: [0, 40, 80],
    gusts: [0, 10, 20, 40, 50, 60, 80, 90],
    photos: [5, 5, 5, 80, 80, 80, 80, 95, 95, 95, 95, 95],
    has_lull: true,
  }
}

test "a call never brings a camera or a gust forward, or holds one back" (seed: u32) {
  var rng = random.new(seed)
  assignment = Assignment.all[rng.below(3)]
  alone = diary_of(assignment, seed, frames)
  called =
    diary_of(assignment, seed, frames, calls: List.filled_by(rng.below(40), _ => rng.below(120)))
  expect called.arrivals == alone.arrivals and called.photos.size == 12
  for i, second in called.photos { expect second <= alone.photos[i] }

  // The wind drops when the shoot is over.
  end = called.photos[11]
  expect called.gusts.filter(second => second < end) == alone.gusts.filter(second => second < end)
  expect called.gusts.all(second => second <= end)
}

test "called photos get their cards' ratings, come in order, and never pass all six" {
  assignment = each(Assignment.all)
  var rng = random.new(each(0..3)), shoot = Shoot(assignment, rng.below(1000))
  while not shoot.is_over() {
    _ = shoot.advance(groomed, 5.0)
    if shoot.cameras.is_empty() { continue }
    coat = windswept(edit rng)
    cards = shoot.cameras.map(camera => rate(coat, camera.patch))
    ratings = shoot.call_for_photo(coat).map(photo => photo.rating)
    expect ratings == if assignment == :press_day { cards[..1] } else { cards[..] }
    expect ratings.size < 6 or ratings.any(rating => rating.verdict == :disaster)
  }

  expect shoot.photos.map(photo => photo.magazine[..]) == Booking.all.map(one => one.magazine)
  expect shoot.call_for_photo(groomed).is_empty() and shoot.photos.size == 12
}
