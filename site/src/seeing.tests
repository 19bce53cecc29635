// What the stage and the mirror show of the cameras.
import test_tabs { BrowserTab, TestColor, css, wait }
import vectors { vec2 }
import ./helpers {
  Spot, cover_color, drag, first_whorl, ink, next_frame, open_page, shows, spoiled_color,
  start_shoot, turn_by_wheel, veteran, whorl_color,
}
import ./player { KnownLuck, Player }
import ./rules/helpers as rules { arc }
import ./rules/sphere { Patch }
import ./rules/staging { place_icons, place_numbers }
import ./rules/viewpoint { Point }
import ./state/luck { Luck }

with test_tabs, Luck = KnownLuck {}

fn mirror_color(tab: BrowserTab, spot: Spot) -> TestColor {
  half = tab.bounding_box(css("#mirror")).width / 2.0
  tab.color_at(css("#mirror"), half + spot.0 * half / 1.25, half - spot.1 * half / 1.25)
}

fn stage_color(tab: BrowserTab, spot: Spot) -> TestColor {
  (x, y) = helpers.pixels_of(tab, spot)
  tab.color_at(css("#props"), x, y)
}

fn patches_of(player: Player) -> List<Patch> { player.shoot.cameras.map(camera => camera.patch) }

// Which of a grid of points in a number's disk are inked, if there's a disk there.
fn digits_at(point: Point, radius: F64, color_at: fn(Spot) -> TestColor) -> List<Bool>? {
  colors = List.filled_by(25, i => {
    color_at((point.x + radius * 0.22 * F64(i % 5 - 2), point.y + radius * 0.22 * F64(i / 5 - 2)))
  })

  inked = colors.map(color => color.r < 90 and color.g < 90 and color.a == 255)
  has_disk = colors.count(color => color == spoiled_color or color == cover_color) >= 6
  if has_disk and inked.has(true) { inked } else { none }
}

test "each ring has its own number, on the stage and in the mirror" {
  set_time_limit(2m)
  player = Player(open_page(stored: veteran), :nowhere_to_hide)
  on_stage = place_numbers(patches_of(player), player.viewpoint, 0.075)
    .filter_map(point => digits_at(try point, 0.075, spot => stage_color(player.tab, spot)))
  in_mirror = place_numbers(patches_of(player), player.viewpoint.mirrored(), 0.15)
    .filter_map(point => digits_at(try point, 0.15, spot => mirror_color(player.tab, spot)))
  expect Set.of(on_stage).size == 5 and Set.of(in_mirror).size == 5
}

test "the mirror shows a ring that's round the back, until its camera fires" {
  set_time_limit(2m)
  tab = start_shoot()
  expect mirror_color(tab, (0.352, 0.0)) != spoiled_color
  turn_by_wheel(tab, 3.1416)
  expect mirror_color(tab, (0.352, 0.0)) == spoiled_color
  wait(15s)
  expect mirror_color(tab, (0.352, 0.0)) != spoiled_color
}

test "a camera that has stepped aside for another is drawn there, and a click on it faces it" {
  set_time_limit(2m)
  var player = Player(open_page(stored: veteran), :red_carpet)

  // From here, the first two cameras would be in the same place.
  player.face(player.center(0) * 0.8 - player.center(1) * 0.6)
  next_frame()
  icons = place_icons(patches_of(player), player.viewpoint).filter_map(icon => icon)
  expect icons.size == 3 and icons.all(icon => shows(player.tab, ink, (icon.x, icon.y + 0.13)))
  drag(player.tab, [(icons[1].x, icons[1].y)])
  wait(1s)
  faced = player.viewpoint.turned_toward(player.center(1), share: 1.0)
  whorl = player.coat.cowlicks
      .filter(cowlick => cowlick.kind == :whorl)
      .map(cowlick => faced.see(cowlick.place()))
      .first_where(seen => seen.z > 0.2)
    else panic("one shows")
  expect shows(player.tab, whorl_color, (whorl.x, whorl.y))
}

// The mouth, an eye's edge and the bow tie are at these heights.
test "a badge shows over the face and the bow tie" {
  set_time_limit(2m)
  height: F64 = each(0.64, 0.95, -0.98)
  tab = open_page()
  turn_by_wheel(tab, height.asin())
  expect shows(tab, whorl_color, (first_whorl.0, height))
}

test "a ring shows over the face and the bow tie" {
  set_time_limit(2m)
  height: F64 = each(0.64, 0.95, -0.98)
  tab = start_shoot()
  turn_by_wheel(tab, height.asin() + if height > 0.0 { 0.36 } else { -0.36 })
  expect stage_color(tab, (0.0, height)) == spoiled_color
}

// The tint is blue, and thin enough to see the fur through. A camera's beam may have paled it.
fn is_tint(color: TestColor) -> Bool { color.b > color.r + 60 and 60 < color.a < 200 }

// Checks spots all over the ball, apart from those by a rim, and returns how many are tinted.
fn count_tinted(player: Player) -> Int {
  var tinted = 0
  for spot in helpers.spots_on_ball() {
    place = player.viewpoint.place_under(vec2(spot.0, spot.1)) else panic("that's on the ball")
    nearest = patches_of(player).map(patch => arc(place, patch.center))
    color = stage_color(player.tab, spot)
    if nearest.any(far => far < 0.97) { expect not is_tint(color) }
    if nearest.all(far => far > 1.03) { expect is_tint(color) or color.a > 200 }
    if is_tint(color) { tinted += 1 }
  }

  tinted
}

fn explains_tint(tab: BrowserTab) -> Bool {
  tab.has_text(css("main"), "No camera sees the tinted fur.")
}

test "just a scrum's blind spots are tinted, on the ball and in the mirror" {
  set_time_limit(4m)
  var player = Player(open_page(stored: veteran), :red_carpet)
  for seconds in [5.0, 45.0, 85.0] {
    player.wait_until(seconds)
    player.face(player.blind_spot())
    next_frame()
    expect count_tinted(player) > 25 and explains_tint(player.tab)

    // Only the belt of four has a second one, opposite the first.
    behind =
      [(0.2, 0.0), (-0.2, 0.0), (0.0, 0.2)].count(spot => is_bluish(mirror_color(player.tab, spot)))
    expect (behind >= 2) == (seconds == 45.0)
  }
}

// Ginger's own fur has far more red than blue.
fn is_bluish(color: TestColor) -> Bool { 10 * color.b > 7 * color.r }

test "nothing is tinted in a scrum of six, or on Press Day" {
  set_time_limit(2m)
  var player = Player(open_page(stored: veteran), :nowhere_to_hide)
  for place in [player.center(0) + player.center(1) + player.center(2), player.center(5)] {
    player.face(place.normalize_or_zero())
    next_frame()
    expect count_tinted(player) == 0 and not explains_tint(player.tab)
  }

  tab = start_shoot()
  expect stage_color(tab, (0.0, -0.6)).a == 0 and not explains_tint(tab)
}

test "the words about the tint are clear of the ball, and go with the tint, moving nothing" {
  set_time_limit(2m)
  (width, height) = each((320, 480), (360, 640), (568, 300), (1280, 800))
  tab = open_page(stored: veteran)
  tab.resize(width, height)
  expect not explains_tint(tab)
  helpers.start_assignment(tab, :red_carpet)
  wait(2s)
  (stage, words) = (tab.bounding_box(css(".stage")), tab.bounding_box(css("#tint-key")))
  expect explains_tint(tab) and words.x >= max(stage.x, 0.0) and words.y >= stage.y

  // The fur reaches about 1.2 from the ball's middle.
  corner = vec2(words.x + words.width - stage.x, words.y + words.height - stage.y)
  half = stage.width / 2.0
  expect (corner - vec2(half, half)).length() > 1.2 * half / 1.55

  expect is_tint(stage_color(tab, (-0.92, 0.0)))
  layout = tab.bounding_boxes(css(".stage, .desk > header"))
  tab.press("r")
  wait(1400ms)
  expect not explains_tint(tab) and not is_tint(stage_color(tab, (-0.92, 0.0)))
  expect tab.bounding_boxes(css(".stage, .desk > header")) == layout
}

test "the ball and all six cards are in view, with nothing cut off, on any screen" {
  set_time_limit(2m)
  tab = open_page(stored: veteran)
  helpers.start_assignment(tab, :nowhere_to_hide)
  next_frame()
  for (width, height) in [
    (320, 480), (360, 640), (375, 553), (568, 300), (844, 390), (820, 1180), (1366, 650),
  ] {
    tab.resize(width, height)
    expect not tab.overflows_horizontally(css("html, .desk > header, .camera, .forecast"))
    expect tab.texts(css(".forecast")).size == 6 and tab.texts(css(".countdown")).size == 6
    for box in tab.bounding_boxes(css(".stage, .desk > header button, .camera")) {
      expect box.y >= 0.0 and box.y + box.height <= F64(height)
    }
  }
}

// Before there was a "Ready!", this row was 29.4 pixels high, or 36 on a touch screen.
test "Ready! is beside Pause and pushes nothing down, even with a long score" {
  set_time_limit(2m)
  (is_touch, row_height) = each((false, 29.5), (true, 36.0))
  tab = open_page(stored: veteran, is_touch: is_touch)
  var player = Player(tab, :nowhere_to_hide)
  player.wait_until(25.0)
  player.tidy(rules.homes_near(player.center(0)))
  player.wait_until(42.0)
  tab.press("r")
  expect tab.texts(css(".desk h2"))[0].size == "★ 36 from 12 of 12 photos".size
  for (width, height) in [(320, 480), (360, 640), (568, 300), (844, 390), (1366, 650)] {
    tab.resize(width, height)
    (ready, pause) = (tab.bounding_box("Ready!"), tab.bounding_box("Pause"))
    expect ready.y == pause.y and 0.0 <= pause.x - (ready.x + ready.width) < 10.0
    expect ready.y + ready.height <= F64(height)
    expect tab.bounding_box(css(".desk > header")).height <= row_height
    expect not tab.overflows_horizontally(css("html, .desk > header, .desk h2"))
  }
}
