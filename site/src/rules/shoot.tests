import vectors { vec3 }
import ./comb { catchable }
import ./helpers { blow_out, move_in_sight, press_in_sight }
import ./sphere { tangent, walk }

const groomed = Coat.groomed(vec3(0.0, 1.0, 0.0))

// Plays a whole shoot, in which `groom` has one go at each patch, three seconds before its photo.
fn play(seed: Int, groom: fn(edit Coat, Patch)) -> Shoot {
  var shoot = Shoot(:press_day, seed), coat = copy groomed
  while not shoot.is_over() {
    for happening in shoot.advance(coat, 1.0) {
      if happening is :gust(gust) { blow_out(gust, edit coat) }
    }

    for camera in shoot.cameras {
      if shoot.time_left(camera) == 3.0 { groom(edit coat, camera.patch) }
    }
  }

  shoot
}

fn drag_cowlicks_out(edit coat: Coat, patch: Patch) {
  for _ in 0..20 {
    place = (coat.cowlicks_in(patch).first() else return).place()
    var stroke = press_in_sight(coat, place)
    move_in_sight(edit stroke, edit coat, walk(patch.center, place, patch.radius + 0.15))
  }
}

fn comb_flat(edit coat: Coat, patch: Patch) {
  along = tangent(patch.center, coat.grain_in(patch))
  for row in [0.0, -0.65, 0.65] {
    middle = walk(patch.center, patch.center.cross(along), row * patch.radius)
    var start = walk(middle, along, -patch.radius)
    while not catchable(coat, start).is_empty() { start = walk(start, middle, -0.1) }
    var stroke = press_in_sight(coat, start)
    move_in_sight(edit stroke, edit coat, walk(middle, along, patch.radius))
  }
}

test "idling earns little, dragging cowlicks out passes, and combing flat earns the most" {
  seed = each(0..8)
  idle = play(seed, (edit _, _) => {})
  dragged = play(seed, drag_cowlicks_out)
  combed = play(seed, comb_flat)
  expect idle.stars() <= 3
  expect dragged.photos.all(photo => photo.rating.verdict != :disaster)
  expect dragged.stars() < combed.stars() and combed.stars() >= 30
}

test "each camera fires on time, at its own patch" (seed: u16) {
  var shoot = Shoot(:press_day, seed)
  for second in 1..=100 {
    waiting = copy shoot.cameras
    _ = shoot.advance(groomed, 1.0)
    expect shoot.photos.size == Booking.all.count(booking => booking.fires <= F64(second))
    for camera in waiting {
      taken = shoot.photos.get(camera.booking.number() - 1) else continue
      expect taken.patch == camera.patch and taken.magazine == camera.booking.magazine
    }
  }

  expect shoot.is_over() and shoot.advance(groomed, 100.0).is_empty()
}

test "patches keep apart, and gusts keep off those that are about to be shot" (seed: u16) {
  var shoot = Shoot(:press_day, seed)
  while not shoot.is_over() {
    happenings = shoot.advance(groomed, 0.25)
    for i, camera in shoot.cameras {
      expect shoot.cameras[..i].all(other => gap(other.patch, camera.patch) >= 0.3)
      for happening in happenings {
        :gust(gust) = happening else continue
        expect shoot.time_left(camera) >= 8.0 or gap(gust.patch(), camera.patch) >= 0.0
      }
    }
  }
}

test "patches and gusts keep clear in a shoot whose cowlicks are on the move" (seed: u32) {
  var rng = random.new(seed), shoot = Shoot(:press_day, seed)
  var coat = Coat.groomed(random_place(edit rng))
  while not shoot.is_over() {
    happenings = shoot.advance(coat, 0.25 * rng.float())
    for i, camera in shoot.cameras {
      expect shoot.cameras[..i].all(other => gap(other.patch, camera.patch) >= 0.3)
    }

    for happening in happenings {
      :gust(gust) = happening else continue
      about_to_fire = shoot.cameras.filter(camera => camera.booking.fires < shoot.seconds + 8.0)
      expect about_to_fire.all(camera => gap(gust.patch(), camera.patch) >= 0.0)
      before = copy coat
      blow_out(gust, edit coat)
      for camera in about_to_fire {
        expect coat.grain_in(camera.patch) == before.grain_in(camera.patch)
      }
    }

    if rng.chance(0.01) and rng.choice(shoot.cameras) is some(camera) {
      drag_cowlicks_out(edit coat, camera.patch)
    }

    // Nobody is kept waiting for room.
    arrived = Booking.all.count(booking => booking.arrives <= shoot.seconds)
    expect shoot.photos.size + shoot.cameras.size == arrived
  }
}

test "the wind blows once in each ten seconds from the eighteenth" (seed: u16) {
  var shoot = Shoot(:press_day, seed), decades = List<Int>()
  while shoot.seconds < 97.0 {
    for happening in shoot.advance(groomed, 0.05) {
      :gust(gust) = happening else continue

      // This one came with a photographer.
      if shoot.cameras.any(camera => camera.patch.center == gust.center) { continue }
      decades.push(((shoot.seconds - 18.0) / 10.0).floor().to_int_clamped(-9, 9))
    }
  }

  expect decades == [0, 1, 2, 3, 4, 5, 6, 7]
}

fn gap(a: Patch, b: Patch) -> F64 { distance(a.center, b.center) - a.radius - b.radius }
