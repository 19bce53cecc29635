// The two assignments whose cameras come in scrums.
import random
import vectors { vec3 }
import ./assignments { Assignment }
import ./coat { Coat }
import ./helpers { blow_out, drag_across, homes_near, next_chore, windswept }
import ./photo { Photo }
import ./reviews { caption }
import ./shoot { Camera, Shoot }
import ./sphere { Vector }

const groomed = Coat.groomed(vec3(1.0, 0.0, 0.0))

// The second in which each photo is taken, and each gust starts, in a shoot that's left alone.
fn timetable(assignment: Assignment, seed: Int) -> (List<Int>, List<Int>) {
  var rng = random.new(seed), shoot = Shoot(assignment, seed)
  var photos = List<Int>(), gusts = List<Int>()
  while shoot.seconds < 200.0 {
    for happening in shoot.advance(groomed, 0.25 * rng.float()) {
      second = shoot.seconds.floor().to_int() else panic("the time is finite")
      if happening is :photo(_) { photos.push(second) }
      if happening is :gust(_) { gusts.push(second) }
    }

    // No scrum is kept waiting.
    expect shoot.cameras.is_empty() == shoot.is_over()
  }

  (photos, gusts)
}

test "The Red Carpet's scrums fire each 40 seconds, and each has three gusts" (seed: u32) {
  (photos, gusts) = timetable(:red_carpet, seed)
  expect photos == [40, 40, 40, 80, 80, 80, 80, 120, 120, 120, 120, 120]
  expect gusts == [0, 10, 20, 40, 50, 60, 80, 90, 100]
}

test "Nowhere to Hide has two scrums of six, each with three gusts" (seed: u32) {
  (photos, gusts) = timetable(:nowhere_to_hide, seed)
  expect photos == [40, 40, 40, 40, 40, 40, 80, 80, 80, 80, 80, 80]
  expect gusts == [0, 10, 20, 40, 50, 60]
}

test "a scrum's photos show one coat, and the next scrum has another cube" {
  var rng = random.new(each(0..5)), shoot = Shoot(:red_carpet, rng.below(1000))
  while not shoot.is_over() { _ = shoot.advance(windswept(edit rng), 7.0) }
  firsts = [0, 0, 0, 3, 3, 3, 3, 7, 7, 7, 7, 7]
  for i, one in shoot.photos {
    for j, other in shoot.photos {
      expect (one.coat == other.coat) == (firsts[i] == firsts[j])
      expect (one.patch == other.patch) == (i == j)
    }
  }
}

// Plays a shoot in which each scrum ends with no parting, and the whorls where `homes` says.
fn play(assignment: Assignment, seed: Int, homes: fn([Camera]) -> (Vector, Vector)) -> List<Photo> {
  var shoot = Shoot(assignment, seed), coat = copy groomed
  while not shoot.is_over() {
    for happening in shoot.advance(coat, 1.0) {
      if happening is :gust(gust) { blow_out(gust, edit coat) }
    }

    if shoot.cameras.any(camera => shoot.time_left(camera) < 18.0) {
      (from, to) = next_chore(coat, homes(shoot.cameras)) else continue
      drag_across(edit coat, from, to)
    }
  }

  shoot.photos
}

fn blind_spot(cameras: [Camera]) -> Vector {
  cameras[1].patch.center.cross(cameras[0].patch.center)
}

fn failures(photos: [Photo]) -> List<(Int, Text)> {
  captions = List.filled_by(photos.size, i => (i + 1, caption(photos[i].rating)))
  captions.filter(((number, _)) => photos[number - 1].rating.verdict == :disaster)
}

test "with both whorls in a blind spot, every photo of The Red Carpet passes" {
  photos = play(:red_carpet, each(0..8), cameras => homes_near(blind_spot(cameras)))
  expect failures(photos).is_empty()
}

test "a whorl that's halfway between two patches spoils just those two photos" {
  photos = play(:red_carpet, each(0..4), cameras => {
    if cameras.size < 5 {
      homes_near(blind_spot(cameras))
    } else {
      (blind_spot(cameras), (cameras[0].patch.center + cameras[1].patch.center).normalize_or_zero())
    }
  })

  expect failures(photos) == [(8, "1 cowlick in the patch"), (9, "1 cowlick in the patch")]
}

test "with both whorls in one patch of six, the other five photos pass" {
  photos = play(:nowhere_to_hide, each(0..8), cameras => homes_near(cameras[2].patch.center))
  expect failures(photos) == [(3, "2 cowlicks in the patch"), (9, "2 cowlicks in the patch")]
}

test "with the whorls in two different patches of one scrum, nine photos pass" {
  photos = play(:nowhere_to_hide, each(0..4), cameras => {
    center = cameras[0].patch.center
    if cameras[0].booking.number() == 1 {
      homes_near(center)
    } else {
      (center, cameras[1].patch.center)
    }
  })

  expect failures(photos).map(failure => failure.0) == [1, 7, 8]
}
