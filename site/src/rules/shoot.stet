// A shoot: cameras arrive, count down and fire, and gusts come between them.
import random { Rng }
import ./assignments { Assignment }
import ./bookings { Booking, shot_count }
import ./coat { Coat }
import ./cube { aim_scrum, has_blind_spot, leaves_nowhere_to_hide }
import ./gust { Gust, gust_radius }
import ./photo { Photo, rate, total_stars }
import ./press_day { aim_lone_camera }
import ./sheet { Sheet }
import ./sphere { Patch, Vector, distance, keeps_clear, random_place }
import ./timetable { Party, Wind, opening_wind, party_after, scrum_wind }

// No gust reaches a patch that has less time left than this.
const calm_seconds = 8.0

// Nobody can call for a photo until a shoot is this old.
const settling_seconds = 1.0

pub data Camera { key booking: Booking, patch: Patch, arrives: F64, fires: F64 }

// A party has one arrival, which names its first photographer.
pub type Happening = arrival(Booking) | gust(Gust) | photo(Photo)

pub type Shoot {
  pub readonly assignment: Assignment,
  pub readonly seconds: F64 = 0.0,
  pub readonly cameras: List<Camera> = [],
  pub readonly photos: List<Photo> = [],
  wind: Wind,
  rng: Rng,
}
  claim @photos.size + @cameras.size <= shot_count
  // The photographers come in the order of their bookings, with none skipped or repeated.
  claim every i, camera in @cameras { Int(camera.booking) == @photos.size + i }
  claim every i, photo in @photos { photo.magazine == Booking.all[i].magazine }
  claim @assignment != :press_day or every camera in @cameras {
    camera.patch.radius == camera.booking.radius and identical(camera.fires, camera.booking.fires)
  }
  // On Press Day there's at least 0.3 radians between the rims of any two patches.
  claim @assignment != :press_day or every later, camera in @cameras {
    every earlier in 0..later {
      is_far_from(camera.patch.center, @cameras[earlier].patch, camera.patch.radius + 0.3)
    }
  }
  // In the other assignments, the cameras that are waiting are one whole scrum.
  claim @assignment == :press_day
    or @cameras.is_empty()
    or is_scrum(@cameras, @assignment, @photos.size)

spec fn is_scrum(cameras: [Camera], assignment: Assignment, photos: Int) -> Bool {
  scrum = party_after(assignment, photos) else return false
  patches = cameras.map(camera => camera.patch)
  cameras.size == scrum.size
    and (every camera in cameras {
      identical(camera.fires, scrum.fires) and camera.patch.radius == 1.0
    })
    and if cameras.size <= 5 { has_blind_spot(patches) } else { leaves_nowhere_to_hide(patches) }
}

pub fn Shoot.new(assignment: Assignment, seed: Int) -> Shoot {
  Shoot { assignment, wind: opening_wind(assignment), rng: random.new(seed) }
}

pub fn Shoot.is_over(self) -> Bool { @photos.size == shot_count }

pub fn Shoot.stars(self) -> Int { total_stars(@photos) }

// Only a finished shoot has one.
pub fn Shoot.sheet(self) -> Sheet? {
  claim (result is none) == (@photos.size < 12)
  claim if result is some(sheet) {
    sheet.assignment == @assignment and identical(sheet.photos, @photos)
  }

  // It has twelve photos, one from each camera, in the order of their numbers.
  claim if result is some(sheet) {
    sheet.photos.size == 12
      and every i, photo in sheet.photos { photo.magazine == Booking.all[i].magazine }
  }

  if @is_over() { Sheet { assignment: @assignment, photos: @photos } } else { none }
}

pub fn Shoot.time_left(self, camera: Camera) -> F64 { camera.fires - @seconds }

// How long it is until the next camera arrives, if none is waiting and that one isn't due yet.
pub fn Shoot.lull(self) -> F64? {
  claim if result is some(left) { left > 0.0 and @cameras.is_empty() and @photos.size < 12 }

  if not @cameras.is_empty() { return none }
  left = (try @next_party()).arrives - @seconds
  if left > 0.0 { left } else { none }
}

pub fn Shoot.advance(edit self, coat: Coat, seconds: F64) -> List<Happening> {
  // A photo that's been taken is never lost or retouched, and a new one shows the coat as it is.
  claim @photos.size >= old @photos.size
  claim every i, photo in old @photos { identical(@photos[i], photo) }
  claim every i in old @photos.size..@photos.size { @photos[i].coat == coat }

  // A camera fires just when its time is up, and at the patch that it marked. Until then it keeps
  // that patch, and no photo is taken by a camera that wasn't waiting.
  claim identical(@seconds, old @seconds + seconds)
  claim @photos.size <= old @photos.size + old @cameras.size
  claim every camera in old @cameras {
    if camera.fires <= @seconds { @has_photo_by(camera) } else { @is_waiting(camera) }
  }

  // A scrum's photos are all taken in one `advance`, and so of one coat. Of six, at least one
  // fails.
  claim identical(@assignment, old @assignment)
  claim if @assignment != :press_day and @photos.size > old @photos.size {
    @photos.size == old @photos.size + old @cameras.size
  }

  claim if @assignment == :nowhere_to_hide and @photos.size > old @photos.size {
    @has_disaster_from(old @photos.size)
  }

  // No gust starts on a patch that has under eight seconds left.
  claim every happening in result { @is_fair(happening) }

  @seconds += seconds
  due = @cameras.find_where(camera => not (camera.fires <= @seconds)) else @cameras.size
  var happenings = @fire_cameras(due, coat).map(taken => Happening.photo(taken))
  @admit_party(coat, edit happenings)
  @stir_wind(edit happenings)
  happenings
}

// This is the shoot's part of when "Ready!" works. state/ready.stet has the whole rule.
pub fn Shoot.can_be_called(self) -> Bool {
  @seconds >= settling_seconds and not @cameras.is_empty()
}

// Fires the first camera now. The rest of its scrum fire with it, or else the player could move the
// cowlicks between their photos, and pass all six.
pub fn Shoot.call_for_photo(edit self, coat: Coat) -> List<Photo> {
  // After the first second, just the first camera fires on Press Day, and otherwise its whole
  // scrum.
  spec called = if not (old @seconds >= 1.0) {
    0
  } else if (old @assignment) == :press_day {
    min(1, old @cameras.size)
  } else {
    old @cameras.size
  }

  claim @photos.size == old @photos.size + called and @cameras.size == old @cameras.size - called
  claim every i, camera in old @cameras {
    if i < called { @has_photo_by(camera) } else { @is_waiting(camera) }
  }

  // Each new photo shows the coat as it is, and has the rating that's on its camera's card.
  claim every i in old @photos.size..@photos.size { @photos[i].coat == coat }
  claim every i in 0..called {
    @photos[old @photos.size + i].rating == rate(coat, (old @cameras)[i].patch)
  }

  claim identical(result, @photos[old @photos.size..])

  // Calling is no way to pass all six.
  claim if @assignment == :nowhere_to_hide and called > 0 { @has_disaster_from(old @photos.size) }

  // The press that started the shoot can't take a photo by being doubled, wherever it lands.
  claim if old @seconds < 1.0 { result.is_empty() }

  // It touches no earlier photo, the clock or the wind.
  claim every i, photo in old @photos { identical(@photos[i], photo) }
  claim identical(self, Shoot { ..old self, cameras: @cameras, photos: @photos })

  if not @can_be_called() { return [] }
  first_party = party_after(@assignment, @photos.size) else panic("a camera is waiting")
  @fire_cameras(first_party.size, coat)
}

spec fn Shoot.has_photo_by(self, camera: Camera) -> Bool {
  taken = @photos.get(Int(camera.booking)) else return false
  identical(taken.patch, camera.patch) and taken.magazine == camera.booking.magazine
}

spec fn Shoot.is_waiting(self, camera: Camera) -> Bool {
  @cameras.get(Int(camera.booking) - @photos.size) is some(waiting) and identical(waiting, camera)
}

spec fn Shoot.has_disaster_from(self, first: Int) -> Bool {
  any i in first..@photos.size { @photos[i].rating.verdict == :disaster }
}

// There's always a cowlick, one of the six patches covers it, and so that camera's photo fails.
proof fn six_cannot_all_pass(before: Shoot, after: Shoot, coat: Coat) {
  require before.assignment == :nowhere_to_hide and not before.cameras.is_empty()
  require every camera in before.cameras { after.has_photo_by(camera) }
  require every i in before.photos.size..after.photos.size { after.photos[i].coat == coat }
  claim after.has_disaster_from(before.photos.size)

  patches = before.cameras.map(camera => camera.patch)
  index = patches.find_where(patch => patch.covers(coat.cowlicks[0].place())) else return
  spoiled = after.photos[before.photos.size + index]
  prove spoiled.coat.cowlicks[0] == coat.cowlicks[0] and identical(spoiled.patch, patches[index])
  prove spoiled.rating.verdict == :disaster
}

spec fn Shoot.is_fair(self, happening: Happening) -> Bool {
  :gust(gust) = happening else return true
  every camera in @cameras {
    if camera.fires - @seconds < 8.0 { is_far_from(gust.center, camera.patch, gust.patch().radius) }
  }
}

spec fn is_far_from(place: Vector, patch: Patch, least: F64) -> Bool {
  distance(place, patch.center) - patch.radius >= least
}

// Fires this many cameras, from the front of the line, and returns their photos.
fn Shoot.fire_cameras(edit self, count: Int, coat: Coat) -> List<Photo> {
  proved require 0 <= count <= @cameras.size
  proved require @assignment == :press_day or count == 0 or count == @cameras.size

  first = @photos.size
  spec before = self
  for _ in 0..count {
    // Each camera is either still in the line, or has taken its photo.
    invariant every queued in old @cameras {
      if Int(queued.booking) < @photos.size { @has_photo_by(queued) } else { @is_waiting(queued) }
    }

    camera = @cameras.remove(0)
    @photos.push(Photo(camera.booking.magazine, coat, camera.patch))
  }

  proof if @assignment == :nowhere_to_hide and count > 0 { six_cannot_all_pass(before, self, coat) }
  @photos[first..]
}

// How many cameras have come so far, whether or not they've fired.
fn Shoot.arrived(self) -> Int { @photos.size + @cameras.size }

fn Shoot.next_party(self) -> Party? { party_after(@assignment, @arrived()) }

fn Shoot.admit_party(edit self, coat: Coat, edit happenings: List<Happening>) {
  proved require every happening in happenings { happening is :photo(_) }
  claim every happening in happenings { @is_fair(happening) }

  party = @next_party() else return
  if @seconds < party.arrives { return }
  if @assignment.has_scrums() {
    @admit_scrum(party, edit happenings)
  } else {
    @admit_lone_camera(party, coat, edit happenings)
  }
}

// A scrum takes up the whole ball, so it waits for the last to go.
fn Shoot.admit_scrum(edit self, scrum: Party, edit happenings: List<Happening>) {
  proved require @assignment != :press_day and identical(@next_party(), some(scrum))
  proved require every happening in happenings { happening is :photo(_) }
  claim every happening in happenings { @is_fair(happening) }

  if not @cameras.is_empty() { return }
  first = @photos.size
  Party { size, arrives, fires } = scrum
  patches = aim_scrum(size, edit @rng)
  @cameras = List.filled_by(size, i => {
    Camera { booking: Booking.all[first + i], patch: patches[i], arrives, fires }
  })

  @wind = scrum_wind(scrum)
  happenings.push(:arrival(Booking.all[first]))
}

// A Press Day photographer who finds no cowlick to aim at brings a gust, which supplies a pair.
fn Shoot.admit_lone_camera(edit self, party: Party, coat: Coat, edit happenings: List<Happening>) {
  proved require @assignment == :press_day and identical(@next_party(), some(party))
  proved require every happening in happenings { happening is :photo(_) }
  claim every happening in happenings { @is_fair(happening) }

  booking = Booking.all[@arrived()]
  waiting = @cameras.map(camera => camera.patch)

  // One who finds no room tries again at the next `advance`.
  aim = aim_lone_camera(coat, booking.radius, waiting, edit @rng) else return
  @cameras.push(Camera { booking, patch: aim.patch, arrives: party.arrives, fires: party.fires })
  happenings.push(:arrival(booking))
  if not aim.is_near_cowlick and @allows_gust_at(aim.patch.center) {
    happenings.push(:gust(Gust(aim.patch.center, edit @rng)))
  }
}

// A gust that would be unfair is held back, and another place is tried at the next `advance`.
fn Shoot.stir_wind(edit self, edit happenings: List<Happening>) {
  proved require every happening in happenings { @is_fair(happening) }
  claim every happening in happenings { @is_fair(happening) }

  if @is_over() or not @wind.is_gust_due(@seconds) { return }
  center = random_place(edit @rng)
  if not @allows_gust_at(center) { return }
  happenings.push(:gust(Gust(center, edit @rng)))
  @wind.note_gust()
}

fn Shoot.allows_gust_at(self, center: Vector) -> Bool {
  about_to_fire = @cameras.filter(camera => @time_left(camera) < calm_seconds)
  keeps_clear(center, gust_radius, about_to_fire.map(camera => camera.patch))
}
