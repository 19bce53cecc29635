// How the page announces that the last two won't cancel.
import random
import test_tabs { BoundingBox, BrowserTab, css, role, wait }
import ./helpers {
  Spot, fur_sample, leave_last_two, left_whorl, next_frame, open_page, pixels_of, point_at,
  right_whorl, ticked_lessons, turn_to_last_two,
}
import ./player { KnownLuck, Player }
import ./state/luck { Luck }

with test_tabs, Luck = KnownLuck {}

const headline = "They won’t cancel!"

fn prepare(tab: BrowserTab) {
  leave_last_two(tab)
  turn_to_last_two(tab)
}

// They meet where the left one is, and the pointer is still down when this returns.
fn bring_together(tab: BrowserTab) {
  point_at(tab, right_whorl)
  tab.pointer_down()
  point_at(tab, left_whorl)
  wait(1s)
}

// The square that's within `reach` of a spot.
fn box_round(tab: BrowserTab, spot: Spot, reach: F64) -> BoundingBox {
  stage = tab.bounding_box(css(".stage"))
  (x, y) = pixels_of(tab, (spot.0 - reach, spot.1 + reach))
  size = stage.width * reach / 1.55
  BoundingBox { x: stage.x + x, y: stage.y + y, width: size, height: size }
}

fn is_within(box: BoundingBox, width: Int, height: Int) -> Bool {
  0.0 <= box.x <= F64(width) - box.width and 0.0 <= box.y <= F64(height) - box.height
}

fn messages(tab: BrowserTab) -> List<BoundingBox> {
  tab.bounding_boxes(css(".discovery, .toast", showing: headline))
}

test "the theorem is announced in sight, beside both whorls, and the stroke goes on" {
  set_time_limit(3m)
  (width, height) = each((375, 553), (390, 664), (1280, 585), (1366, 625))
  tab = open_page()
  tab.resize(width, height)
  prepare(tab)
  if width > height { tab.scroll_by(css(".desk"), 0.0, 2000.0) }
  stage = tab.bounding_box(css(".stage"))
  bring_together(tab)

  whorls = box_round(tab, left_whorl, 0.3)
  expect messages(tab).any(message => is_within(message, width, height))
  expect is_within(whorls, width, height) and not messages(tab).any(box => box.overlaps(whorls))
  expect tab.bounding_box(css(".stage")) == stage

  fur = fur_sample(tab)
  point_at(tab, (0.0, -0.35))
  tab.pointer_up()
  next_frame()
  expect fur_sample(tab) != fur

  tab.reload()
  wait(1s)
  expect messages(tab) == [tab.bounding_box(css(".desk .discovery"))]
}

// On a phone, where the dressing room's copy is below the screen.
fn discover() -> BrowserTab {
  tab = open_page()
  tab.resize(375, 553)
  prepare(tab)
  bring_together(tab)
  tab.pointer_up()
  tab
}

test "the announcement stays until it's dismissed or a shoot starts, and never comes back" {
  set_time_limit(3m)
  is_dismissed = each(true, false)
  tab = discover()
  wait(30s)
  expect tab.texts(css(".toast > span")) == tab.texts(css(".discovery"))
  if is_dismissed {
    tab.click("Dismiss")
  } else {
    tab.focus("Start the shoot")
    tab.press("enter")
    wait(1s)
    expect not tab.has_text(css("body"), headline)
    tab.click("Pause")
    tab.click("Abandon this shoot")
  }

  wait(1s)
  expect tab.count(css(".toast")) == 0 and tab.has_text(css(".discovery"), headline)
}

test "another tab ticks the lesson and has the dressing room's copy, but shows no toast" {
  set_time_limit(2m)
  other = open_page()
  other.resize(375, 553)
  tab = discover()
  wait(1s)
  expect tab.count(css(".toast")) == 1 and tab.has_text(css(".toast"), headline)
  expect ticked_lessons(other).has("Try to lose the last two")
  expect other.has_text(css(".discovery"), headline) and other.count(css(".toast")) == 0
}

test "nothing is covered when the dressing room's copy is in sight" {
  set_time_limit(2m)
  tab = open_page()
  prepare(tab)
  bring_together(tab)
  expect tab.count(css(".toast")) == 0 and tab.has_text(css(".discovery"), headline)
}

test "a notice that the lesson wasn't stored waits until the theorem has been read" {
  set_time_limit(2m)
  (width, height) = each((320, 568), (390, 844))
  tab = open_page()
  tab.resize(width, height)
  tab.set_storage_full(true)
  prepare(tab)
  expect tab.is_visible(role(:alert))
  bring_together(tab)
  tab.pointer_up()
  expect not tab.is_visible(role(:alert))
  tab.click(css(".toast button", text: "Dismiss"))
  wait(1s)
  expect tab.is_visible(role(:alert))
}

// This works in a shoot, and no time passes. The whorls meet in the middle of the stage.
fn comb_together_by_keys(edit player: Player) {
  [one, other] = player.coat.cowlicks.map(whorl => whorl.place()) else panic("it's groomed")
  halfway = player.viewpoint.top.cross(one).normalize_or_zero()
  player.face(one)
  player.tab.key_down("c")
  player.face(halfway)
  player.face(other)
  player.tab.key_up("c")
}

// A size from each of the page's layouts, and the smallest phones either way up.
const windows = [
  (320, 568), (568, 320), (360, 400), (820, 1180), (844, 390), (1041, 600), (1920, 1080),
]

test "the theorem is in sight and hides neither whorl, in any window, however it's scrolled" {
  set_time_limit(6m)
  (width, height) = each(windows)
  is_shooting = each(false, true)
  var rng = random.new(width + height)
  tab = open_page()
  tab.resize(width, height)
  var player: Player? = none
  if is_shooting { player = Player(tab, :press_day) } else { prepare(tab) }

  // The ball ends up anywhere from where it was to the top of the window.
  tab.scroll_by(css(".desk"), 0.0, 600.0 * rng.float())
  tab.scroll_by(css("h1"), 0.0, -2000.0)
  tab.scroll_by(css("h1"), 0.0, box_round(tab, (0.0, 0.0), 1.0).y * rng.float())

  // Pointing at the stage may scroll it too, so that's done before it's measured.
  point_at(tab, (0.0, 0.0))
  stage = tab.bounding_box(css(".stage"))
  if edit player is some(playing) {
    comb_together_by_keys(edit playing)
  } else {
    bring_together(tab)
  }

  wait(1s)

  whorls = box_round(tab, if is_shooting { (0.0, 0.0) } else { left_whorl }, 0.3)
  expect messages(tab).any(message => is_within(message, width, height))
  expect not messages(tab).any(message => message.overlaps(whorls))
  expect tab.bounding_box(css(".stage")) == stage
}
