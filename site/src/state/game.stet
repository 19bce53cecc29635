// The shoot, if one has been started, and the clock that moves everything on.
import browser
import ../rules/album as rules { begin_shoot }
import ../rules/assignments { Assignment }
import ../rules/photo { Photo, Verdict, rate }
import ../rules/sheet { Sheet }
import ../rules/shoot { Camera, Happening, Shoot }
import ../rules/sphere { Patch, distance }
import ./album
import ./ball
import ./hairdo
import ./held_keys
import ./luck { Luck }
import ./pointer
import ./practice
import ./results
import ./sound

// However long a frame takes, the game moves on by no more than this.
const longest_frame_seconds = 0.25

// The assignment that the dressing room would start.
pub var chosen = Assignment.press_day

pub var current: Shoot? = none

// Time stands still while one of these covers the stage. `sheet` is the latest one.
pub type Overlay = pause | sheet | album(Sheet) | help

pub var overlay: Overlay? = none

// This is infinite until a shoot's first photo.
pub var seconds_since_photo = F64.infinity()

const flash_seconds = 1.0

// A photo that Ginger is still reacting to. `age` is in seconds.
pub data Flash { patch: Patch, verdict: Verdict, age: F64 = 0.0 }

pub var flashes: List<Flash> = []

// A shoot lasts until its final flash has faded.
pub live is_shooting = @current is some(shoot) and not (shoot.is_over() and @flashes.is_empty())
pub live is_scrum = @is_shooting and (@current?.assignment.has_scrums() else false)
pub live cameras: List<Camera> = @current?.cameras else []
pub live patches = @cameras.map(camera => camera.patch)

// The seconds until the next camera arrives, while none is waiting.
pub live lull = @current?.lull().map(left => left.ceil())

// A scrum's blind spots are tinted, and six cameras leave none.
pub live has_tint = @is_scrum and 0 < @cameras.size < 6

// How each waiting camera would rate the coat, if it fired now.
pub live forecasts = @patches.map(patch => rate(hairdo.coat, patch))

pub live photos: List<Photo> = @current?.photos else []
pub live stars = @current?.stars() else 0

// A shoot is on the contact sheet, and counts toward the best score, the win and the album, as soon
// as it's over.
tested claim if @current is some(shoot) and shoot.sheet() is some(sheet) {
  results.latest == some(sheet)
    and album.standing(sheet.assignment).best_stars >= sheet.stars()
    and (album.standing(sheet.assignment).is_won or not sheet.is_won())
    and album.sheet(sheet.assignment) is some(kept)
    and not sheet.beats(kept)
}

pub fn time_left(camera: Camera) -> F64 { @current?.time_left(camera) else 0.0 }

pub fn is_urgent(camera: Camera) -> Bool { time_left(camera) <= 5.0 }

pub fn choose(assignment: Assignment) { @chosen = assignment }

pub fn start(assignment: Assignment) {
  shoot = begin_shoot(assignment, album.standings, Luck.seed()) else return
  set_up_shoot(shoot)
  window.scroll_to(0, 0)
}

fn set_up_shoot(take shoot: Shoot) {
  claim identical(results.latest, old results.latest)

  let_go()
  ball.groom()
  practice.stop_announcing()
  resume()
  @chosen = shoot.assignment
  @current = shoot
  @seconds_since_photo = F64.infinity()
}

pub fn leave() {
  claim hairdo.coat == old hairdo.coat
  claim identical(results.latest, old results.latest)

  clear_shoot()
  resume()
}

fn clear_shoot() {
  @current = none
  @flashes = []
}

pub fn open(shown: Overlay) {
  claim hairdo.coat == old hairdo.coat

  let_go()
  @overlay = shown
}

pub fn pause() {
  claim hairdo.coat == old hairdo.coat

  if @is_shooting and @overlay is none { open(:pause) }
}

pub fn resume() {
  claim hairdo.coat == old hairdo.coat

  @overlay = none
}

// Turns to the camera after the one that's in front, or else to the most urgent.
pub fn face_next_camera() {
  claim hairdo.coat == old hairdo.coat

  faced = @cameras.find_where(camera => distance(camera.patch.center, ball.destination()) < 0.2)
  next = @cameras.get((faced else -1) + 1) else (@cameras.first() else return)
  ball.bring_round(next.patch.center)
}

// When the player may do this is decided in ready.stet.
pub fn call_for_photo() {
  for taken in take_called_photos() { respond_to_photo(taken) }
  record_if_over()
}

fn take_called_photos() -> List<Photo> {
  // This moves no hair, and neither turns the ball nor ends a stroke.
  claim hairdo.coat == old hairdo.coat
  claim identical(ball.viewpoint, old ball.viewpoint) and identical(ball.stroke, old ball.stroke)

  // Each photo rates the present coat in its camera's patch, just as `forecasts` does for the card.
  claim if old @current is some(shoot) {
    every i, taken in result { taken.rating == rate(hairdo.coat, shoot.cameras[i].patch) }
  }

  if edit @current is some(shoot) { shoot.call_for_photo(hairdo.coat) } else { [] }
}

fn let_go() {
  claim hairdo.coat == old hairdo.coat

  held_keys.release_all()
  pointer.release_all()
}

// A key that's let go in another window is never reported.
task pause_on_blur {
  loop {
    await Window.wait_for(["blur"])
    let_go()
    pause()
  }
}

task keep_time {
  run while @overlay is none

  var last_frame = await Window.next_frame()
  loop {
    now = await Window.next_frame()
    advance(min((now - last_frame) / 1000.0, longest_frame_seconds))
    last_frame = now
  }
}

fn advance(seconds: F64) {
  held_keys.advance(seconds)
  ball.advance(seconds)
  practice.note_progress()
  if @is_shooting { advance_shoot(seconds) }
}

fn advance_shoot(seconds: F64) {
  @seconds_since_photo += seconds
  for edit flash in @flashes { flash.age += seconds }
  @flashes.retain(flash => flash.age < flash_seconds)
  happenings = if edit @current is some(shoot) { shoot.advance(hairdo.coat, seconds) } else { [] }
  for happening in happenings { respond_to(happening) }
  if not happenings.is_empty() { record_if_over() }
  if not @is_shooting { open(:sheet) }
}

fn record_if_over() {
  if @current is some(shoot) and shoot.sheet() is some(sheet) { results.record(sheet) }
}

// Another tab's sheet has become the latest. A shoot that's paused in its last flash mustn't go on
// to open that as its own.
pub fn drop_finished_shoot() {
  if @current is some(shoot) and shoot.is_over() { clear_shoot() }
}

fn respond_to(happening: Happening) {
  match happening {
    :arrival(booking) => {
      sound.play(:arrival)
      if booking.number() == 1 { ball.bring_round(@cameras[0].patch.center) }
    }
    :gust(gust) => ball.add_gust(gust)
    :photo(taken) => respond_to_photo(taken)
  }
}

fn respond_to_photo(taken: Photo) {
  @seconds_since_photo = 0.0

  // Six cheers at once would be deafening, so a scrum has one at most, and one groan.
  is_spoiled = taken.rating.verdict == :disaster
  is_repeat = @is_scrum and @flashes.any(flash => (flash.verdict == :disaster) == is_spoiled)
  if not is_repeat {
    sound.play(if is_spoiled { :groan } else { :cheer })
  }

  @flashes.push(Flash { patch: taken.patch, verdict: taken.rating.verdict })
}

live next_countdown = @cameras.first().map(camera => time_left(camera).ceil())

task tick_last_seconds {
  restart on @next_countdown

  if @next_countdown is some(seconds) and seconds <= 3.0 { sound.play(:tick) }
}
