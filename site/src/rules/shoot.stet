// A shoot: cameras arrive, count down and fire, and gusts come between them.
import random { Rng }
import ./bookings { Booking, shot_count }
import ./coat { Coat }
import ./gust { Gust, gust_radius }
import ./photo { Photo }
import ./sphere { Patch, Vector, distance, random_place, walk }

const seconds_between_gusts = 10.0

// No gust reaches a patch that has less time left than this.
const calm_seconds = 8.0

// There's at least this much fur between two patches, to leave cowlicks in.
const patch_gap = 0.3

pub data Camera { key booking: Booking, patch: Patch }

pub type Happening = arrival(Booking) | gust(Gust) | photo(Photo)

pub type Shoot {
  pub readonly seconds: F64 = 0.0,
  pub readonly cameras: List<Camera> = [],
  pub readonly photos: List<Photo> = [],
  next_gust: F64 = 18.0,
  rng: Rng,
}
  claim @photos.size + @cameras.size <= shot_count
  // The photographers come in the order of their bookings, with none skipped or repeated.
  claim every i, camera in @cameras { Int(camera.booking) == @photos.size + i }
  claim every camera in @cameras { camera.patch.radius == camera.booking.radius }

pub fn Shoot.new(seed: Int) -> Shoot { Shoot { rng: random.new(seed) } }

pub fn Shoot.is_over(self) -> Bool { @photos.size == shot_count }

pub fn Shoot.stars(self) -> Int { @photos.sum(photo => photo.rating.verdict.stars) }

pub fn Shoot.time_left(self, camera: Camera) -> F64 { camera.booking.fires - @seconds }

pub fn Shoot.advance(edit self, coat: Coat, seconds: F64) -> List<Happening> {
  // A photo that's been taken is never lost or retouched, and a new one shows the coat as it is.
  claim @photos.size >= old @photos.size
  claim every i, photo in old @photos { identical(@photos[i], photo) }
  claim every i in old @photos.size..@photos.size { @photos[i].coat == coat }

  // A camera fires just when its time is up, and at the patch that it marked. Until then it keeps
  // that patch, and no photo is taken by a camera that wasn't waiting.
  claim identical(@seconds, old @seconds + seconds)
  claim @photos.size <= old @photos.size + old @cameras.size
  claim every camera in old @cameras {
    if camera.booking.fires <= @seconds { @has_photo_by(camera) } else { @is_waiting(camera) }
  }

  @seconds += seconds
  var happenings = List<Happening>()
  @fire_cameras(coat, edit happenings)
  @admit_camera(coat, edit happenings)
  @stir_wind(edit happenings)
  happenings
}

spec fn Shoot.has_photo_by(self, camera: Camera) -> Bool {
  taken = @photos.get(Int(camera.booking)) else return false
  identical(taken.patch, camera.patch) and taken.magazine == camera.booking.magazine
}

spec fn Shoot.is_waiting(self, camera: Camera) -> Bool {
  @cameras.get(Int(camera.booking) - @photos.size) is some(waiting) and identical(waiting, camera)
}

fn Shoot.fire_cameras(edit self, coat: Coat, edit happenings: List<Happening>) {
  while @cameras.size > 0 and @time_left(@cameras[0]) <= 0.0 {
    // Each camera is either still in the line, or has taken its photo.
    invariant every queued in old @cameras {
      if Int(queued.booking) < @photos.size { @has_photo_by(queued) } else { @is_waiting(queued) }
    }

    camera = @cameras.remove(0)
    taken = Photo(camera.booking.magazine, coat, camera.patch)
    happenings.push(:photo(taken))
    @photos.push(taken)
  }
}

// A photographer aims near a cowlick. If the others have those covered, a gust supplies a pair.
fn Shoot.admit_camera(edit self, coat: Coat, edit happenings: List<Happening>) {
  booking = Booking.all.get(@photos.size + @cameras.size) else return
  if @seconds < booking.arrives { return }

  near_cowlick = @aim_at_cowlick(coat, booking.radius)
  center = near_cowlick else @find_room()
  @cameras.push(Camera { booking, patch: Patch { center, radius: booking.radius } })
  happenings.push(:arrival(booking))
  if near_cowlick is none { happenings.push(:gust(Gust(center, edit @rng))) }
}

fn Shoot.aim_at_cowlick(edit self, coat: Coat, radius: F64) -> Vector? {
  aside = random_place(edit @rng)
  aims = coat.cowlicks.map(cowlick => walk(cowlick.place(), aside, 0.4 * radius))
  free = aims.filter(aim => clearance(aim, @cameras) >= radius + patch_gap)
  @rng.choice(free)
}

// Of many places, this picks the one that's farthest from the other patches.
fn Shoot.find_room(edit self) -> Vector {
  var best = random_place(edit @rng)
  for _ in 0..100 {
    place = random_place(edit @rng)
    if clearance(place, @cameras) > clearance(best, @cameras) { best = place }
  }

  best
}

// A gust that would be unfair is held back, and another place is tried at the next call.
fn Shoot.stir_wind(edit self, edit happenings: List<Happening>) {
  if @seconds < @next_gust or @is_over() { return }
  center = random_place(edit @rng)
  about_to_fire = @cameras.filter(camera => @time_left(camera) < calm_seconds)
  if clearance(center, about_to_fire) < gust_radius { return }
  happenings.push(:gust(Gust(center, edit @rng)))
  @next_gust += seconds_between_gusts
}

// How far a place is from the rim of the nearest camera's patch.
fn clearance(place: Vector, cameras: [Camera]) -> F64 {
  var least = F64.infinity()
  for camera in cameras {
    least = min(least, distance(place, camera.patch.center) - camera.patch.radius)
  }

  least
}
