// The two assignments whose cameras come in scrums.
import random
import ./assignments { Assignment }
import ./helpers { blow_out, diary_of, drag_across, groomed, homes_near, next_chore, windswept }
import ./photo { Photo }
import ./reviews { caption }
import ./shoot { Camera, Shoot }
import ./sphere { Vector }

// At least 200 seconds' worth, each of any length up to the longest that the page allows.
fn uneven_frames(seed: Int) -> List<F64> {
  var rng = random.new(seed), frames = List<F64>(), total = 0.0
  while total < 200.0 {
    frame = 0.25 * rng.float()
    frames.push(frame)
    total += frame
  }

  frames
}

test "The Red Carpet's scrums fire each 40 seconds, and each has three gusts" (seed: u32) {
  diary = diary_of(:red_carpet, seed, uneven_frames(seed))
  expect diary.photos == [40, 40, 40, 80, 80, 80, 80, 120, 120, 120, 120, 120]
  expect diary.gusts == [0, 10, 20, 40, 50, 60, 80, 90, 100] and not diary.has_lull
}

test "Nowhere to Hide has two scrums of six, each with three gusts" (seed: u32) {
  diary = diary_of(:nowhere_to_hide, seed, uneven_frames(seed))
  expect diary.photos == [40, 40, 40, 40, 40, 40, 80, 80, 80, 80, 80, 80]
  expect diary.gusts == [0, 10, 20, 40, 50, 60] and not diary.has_lull
}

test "a scrum's photos show one coat, and the next scrum has another cube" {
  var rng = random.new(each(0..5)), shoot = Shoot(:red_carpet, rng.below(1000))
  while not shoot.is_over() { _ = shoot.advance(windswept(edit rng), 7.0) }
  firsts = [0, 0, 0, 3, 3, 3, 3, 7, 7, 7, 7, 7]
  for i, one in shoot.photos {
    for j, other in shoot.photos {
      expect (one.coat == other.coat) == (firsts[i] == firsts[j])
      expect (one.patch == other.patch) == (i == j)
    }
  }
}

// Plays a shoot in which each scrum ends with no parting, and the whorls where `homes` says.
fn play(assignment: Assignment, seed: Int, homes: fn([Camera]) -> (Vector, Vector)) -> List<Photo> {
  var shoot = Shoot(assignment, seed), coat = copy groomed
  while not shoot.is_over() {
    for happening in shoot.advance(coat, 1.0) {
      if happening is :gust(gust) { blow_out(gust, edit coat) }
    }

    if shoot.cameras.any(camera => shoot.time_left(camera) < 18.0) {
      (from, to) = next_chore(coat, homes(shoot.cameras)) else continue
      drag_across(edit coat, from, to)
    }
  }

  shoot.photos
}

fn blind_spot(cameras: [Camera]) -> Vector {
  cameras[1].patch.center.cross(cameras[0].patch.center)
}

fn failures(photos: [Photo]) -> List<(Int, Text)> {
  captions = List.filled_by(photos.size, i => (i + 1, caption(photos[i].rating)))
  captions.filter(((number, _)) => photos[number - 1].rating.verdict == :disaster)
}

test "with both whorls in a blind spot, every photo of The Red Carpet passes" {
  photos = play(:red_carpet, each(0..8), cameras => homes_near(blind_spot(cameras)))
  expect failures(photos).is_empty()
}

test "a whorl that's halfway between two patches spoils just those two photos" {
  photos = play(:red_carpet, each(0..4), cameras => {
    if cameras.size < 5 {
      homes_near(blind_spot(cameras))
    } else {
      (blind_spot(cameras), (cameras[0].patch.center + cameras[1].patch.center).normalize_or_zero())
    }
  })

  expect failures(photos) == [(8, "1 cowlick in the patch"), (9, "1 cowlick in the patch")]
}

test "with both whorls in one patch of six, the other five photos pass" {
  photos = play(:nowhere_to_hide, each(0..8), cameras => homes_near(cameras[2].patch.center))
  expect failures(photos) == [(3, "2 cowlicks in the patch"), (9, "2 cowlicks in the patch")]
}

test "with the whorls in two different patches of one scrum, nine photos pass" {
  photos = play(:nowhere_to_hide, each(0..4), cameras => {
    center = cameras[0].patch.center
    if cameras[0].booking.number() == 1 {
      homes_near(center)
    } else {
      (center, cameras[1].patch.center)
    }
  })

  expect failures(photos).map(failure => failure.0) == [1, 7, 8]
}
