import random
import ./helpers { windswept }
import ./shoot { Shoot }

// A whole shoot, in which the coat changes so often that some photos pass and some don't.
fn shoot_sheet(seed: Int, assignment: Assignment = :press_day) -> Sheet {
  var rng = random.new(seed), shoot = Shoot(assignment, seed)
  while not shoot.is_over() { _ = shoot.advance(windswept(edit rng), 8.0) }
  shoot.sheet() else panic("it's over")
}

fn read_back(text: Str) -> Sheet? { (try json.try_decode<Film>(text)).develop() }

test "a shoot reads back from its text exactly as it was" (seed: u32) {
  set_time_limit(2m)
  sheet = shoot_sheet(seed, Assignment.all[Int(seed) % 3])
  expect read_back(json.encode(Film(sheet))) == some(sheet)
}

test "a film from before there were assignments is Press Day's" {
  sheet = shoot_sheet(1)
  expect read_back(old_text_of(sheet)) == some(sheet)
}

// What the page stored before there were assignments.
pub fn old_text_of(sheet: Sheet) -> Text {
  negatives = json.encode(Film(sheet).negatives)
  "\{\"negatives\":{negatives},\"checksum\":{crc.crc32(0, negatives)}}"
}

test "a film whose assignment is changed or lost is refused" {
  text = json.encode(Film(shoot_sheet(1, :red_carpet)))
  (from, to) =
    each(("red_carpet", "press_day"), ("red_carpet", "nowhere_to_hide"), ("assignment", "a"))
  expect read_back(text) is not none and read_back(text.replace(from, to)) is none
}

test "a film that's cut short, or has one wrong digit, is refused" {
  text = json.encode(Film(shoot_sheet(1)))
  var rng = random.new(1)
  for i in 0..300 {
    // The first patch is in the first hundred bytes.
    at = if i < 100 { i } else { rng.below(text.size) }
    expect read_back(text[..at]) is none
    digit = text[at].to_digit(10) else continue
    damaged = "{text[..at]}{(digit + 1) % 10}{text[at + 1..]}"

    // A float's last digit may make no difference to it.
    expect read_back(damaged) is none or json.decode<Film>(damaged) == json.decode<Film>(text)
  }
}

type Flaw = too_few | too_many | bald_spot | extra_hair | off_ball | no_patch | huge_patch

test "a film that no shoot could make is refused, even with the right checksum" {
  var negatives = Film(shoot_sheet(1)).negatives
  match each(Flaw.all) {
    :too_few => negatives.truncate(11)
    :too_many => negatives.push(copy negatives[0])
    :bald_spot => negatives[5].angles.truncate(2561)
    :extra_hair => negatives[5].angles.push(0)
    :off_ball => negatives[5].center = (0.0, 0.0, 0.0)
    :no_patch => negatives[5].radius = 0.0
    :huge_patch => negatives[5].radius = 1e300
  }

  expect Film { checksum: checksum_of(:press_day, negatives), negatives }.develop() is none
}

test "a stored pass becomes a disaster, if its patch is moved onto a cowlick" {
  sheet = shoot_sheet(1)
  photos = sheet.photos
  passed = photos.find_where(photo => photo.rating.verdict != :disaster) else panic("one passed")
  cowlick = photos[passed].coat.cowlicks[0].place()
  var negatives = Film(sheet).negatives
  negatives[passed].center = (cowlick.x, cowlick.y, cowlick.z)
  forged = Film { checksum: checksum_of(:press_day, negatives), negatives }
  expect forged.develop() is some(developed)
    and developed.photos[passed].rating.verdict == :disaster
}
