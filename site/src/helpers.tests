// Steps and questions for the page tests. Points are in the stage's units, with the ball's middle
// at (0, 0), its right edge at (1, 0) and its top at (0, 1).
import json
import test_tabs { BrowserTab, TestColor, css, open_blank_tab }
import ./rules/assignments { Assignment }
import ./rules/film { Film, old_text_of }
import ./rules/helpers as rules { sheet_of }

pub type Spot = (F64, F64)

// Where the page's first coat has its three cowlicks that show.
pub const first_parting = (-0.52, 0.0)
pub const first_whorl = (-0.02, 0.0)
pub const crown = (0.8, 0.36)

// Where the last two whorls are after `turn_to_last_two`.
pub const right_whorl = (0.784, 0.353)
pub const left_whorl = (-0.784, -0.353)

// How far the ball turns for a drag or a scroll that's as long as the stage is wide.
pub const radians_across_stage = 4.65

pub const ink = TestColor { r: 0x15, g: 0x12, b: 0x26, a: 255 }
pub const cream = TestColor { r: 0xff, g: 0xf6, b: 0xe5, a: 255 }
pub const spoiled_color = TestColor { r: 0xff, g: 0x7b, b: 0x8e, a: 255 }
pub const cover_color = TestColor { r: 0x6f, g: 0xf0, b: 0xb0, a: 255 }
pub const whorl_color = TestColor { r: 0xd9, g: 0xb3, b: 0xff, a: 255 }
pub const parting_color = TestColor { r: 0x66, g: 0xe0, b: 0xff, a: 255 }

// What a browser has stored once every assignment is open.
pub const veteran: List<(Text, Text)> = [("best-stars", "20"), ("won/red_carpet", "true")]

// `stored` has keys and texts that are in the browser before the page loads.
pub fn open_page(stored: [(Text, Text)] = [], is_touch: Bool = false) -> BrowserTab {
  tab = open_blank_tab()
  if is_touch { tab.add_touch_screen() }
  for (key, text) in stored { tab.store(:local, key, text) }
  tab.visit("/")
  tab.set_frame_rate(5)
  tab
}

pub fn pixels_of(tab: BrowserTab, spot: Spot) -> (F64, F64) {
  half = tab.bounding_box(css(".stage")).width / 2.0
  (half + spot.0 * half / 1.55, half - spot.1 * half / 1.55)
}

pub fn point_at(tab: BrowserTab, spot: Spot) {
  (x, y) = pixels_of(tab, spot)
  tab.point_at(css(".stage"), x, y)
}

pub fn drag(tab: BrowserTab, path: [Spot]) {
  point_at(tab, path[0])
  tab.pointer_down()
  for spot in path[1..] { point_at(tab, spot) }
  tab.pointer_up()
  next_frame()
}

pub fn next_frame() { test_tabs.wait(400ms) }

pub fn smooth_some_fur(tab: BrowserTab) {
  point_at(tab, (0.3, -0.3))
  tab.pointer_down()
  point_at(tab, (0.3, -0.7))
  next_frame()
  tab.pointer_up()
}

// Cancels the first coat's pair, and drags the whorl that's left in sight to the middle.
pub fn leave_last_two(tab: BrowserTab) {
  drag(tab, [first_whorl, first_parting])
  drag(tab, [crown, (0.0, 0.0)])
}

// The other whorl is then 2.07 radians away, so a turn of half that shows one on either side.
pub fn turn_to_last_two(tab: BrowserTab) { drag(tab, [(-1.3, -1.2), (-0.671, -0.917)]) }

pub fn ticked_lessons(tab: BrowserTab) -> List<Text> { tab.texts(css(".lessons .done b")) }

pub fn tally(tab: BrowserTab) -> Text { tab.texts(css(".tally")).join("") }

// The colors that a canvas has on a small grid round a spot.
pub fn colors_near(tab: BrowserTab, canvas: Str, spot: Spot) -> List<TestColor> {
  (x, y) = pixels_of(tab, spot)
  List.filled_by(9, i => tab.color_at(css(canvas), x + F64(i % 3 * 7 - 7), y + F64(i / 3 * 7 - 7)))
}

// Spots all over the ball, close enough together that no stroke could pass between them.
pub fn spots_on_ball() -> List<Spot> {
  grid = List.filled_by(169, i => (F64(i % 13 - 6) * 0.15, F64(i / 13 - 6) * 0.15))
  grid.filter(((x, y)) => x * x + y * y < 0.9)
}

// The fur's color at each of those spots.
pub fn fur_sample(tab: BrowserTab) -> List<TestColor> {
  half = tab.bounding_box(css(".stage")).width / 2.0
  spots_on_ball().map(((x, y)) => {
    tab.color_at(css("#fur"), half + x * half / 1.55, half - y * half / 1.55)
  })
}

// Rolls the front of the ball upward by this many radians.
pub fn turn_by_wheel(tab: BrowserTab, angle: F64) {
  pixels = (tab.bounding_box(css(".stage")).width * angle / radians_across_stage).round()
  tab.scroll_by(css(".stage"), 0.0, pixels)
  next_frame()
}

pub fn shows(tab: BrowserTab, color: TestColor, spot: Spot) -> Bool {
  colors_near(tab, "#props", spot).has(color)
}

// When this returns, the first camera's patch has swung round to the middle.
pub fn start_shoot() -> BrowserTab {
  tab = open_page()
  tab.click("Start the shoot")
  test_tabs.wait(1500ms)
  tab
}

pub fn comb_middle_flat(tab: BrowserTab) {
  for y in [0.27, -0.27, 0.0] { drag(tab, [(-0.6, y), (0.6, y)]) }
}

// Faces this many of Press Day's first patches in turn, and combs each one to three stars.
pub fn comb_first_patches(tab: BrowserTab, count: Int) {
  for taken in 1..=count {
    tab.click(css(".cameras li:first-child .camera"))
    test_tabs.wait(1s)
    comb_middle_flat(tab)
    expect test_tabs.becomes_true(20s, () => tab.has_text(css(".desk h2"), "from {taken} of"))
  }
}

pub fn assignment_cards(tab: BrowserTab) -> List<Text> { tab.texts(css(".assignment")) }

pub fn open_assignments(tab: BrowserTab) -> List<Text> { tab.texts(css(".assignment:enabled b")) }

pub fn start_assignment(tab: BrowserTab, assignment: Assignment) {
  tab.click(css(".assignment.{assignment.name}"))
  tab.click("Start the shoot")
}

// It's called for at once, so that no gust can spoil it.
fn take_cover_shot(tab: BrowserTab) {
  expect test_tabs.becomes_true(20s, () => tab.count(css(".camera")) == 1)
  tab.click(css(".camera"))
  test_tabs.wait(1s)
  for _ in 0..2 { comb_middle_flat(tab) }
  expect tab.texts(css(".forecast"))[0].starts_with("★★★")
  tab.press("r")
}

table shoot_length(assignment: Assignment) -> Duration {
  :press_day       => 100s
  :red_carpet      => 120s
  :nowhere_to_hide => 80s
}

// Plays a shoot from the dressing room until its contact sheet opens. It earns three stars for each
// of Press Day's first `cover_shots` photos, and leaves the other cameras alone.
pub fn finish_shoot(tab: BrowserTab, assignment: Assignment, cover_shots: Int = 0) {
  start_assignment(tab, assignment)
  test_tabs.wait(1500ms)
  for _ in 0..cover_shots { take_cover_shot(tab) }
  expect test_tabs.becomes_true(
    shoot_length(assignment),
    () => tab.count(css(".contact-sheet")) == 1,
  )
}

// `photos` has the words under each portrait, and `pixels` a few from each.
pub data ShownSheet {
  headline: Text,
  outcome: Text,
  score: Text,
  photos: List<Text>,
  pixels: List<TestColor>,
}

// Reads the contact sheet that's open. Given a button, it opens that one's, and closes it again.
pub fn read_sheet(tab: BrowserTab, button: Str? = none) -> ShownSheet {
  if button is some(opener) { tab.click(opener) }
  sheet = ShownSheet {
    headline: tab.texts(css(".contact-sheet h2"))[0],
    outcome: tab.texts(css(".outcome"))[0],
    score: tab.texts(css(".score"))[0],
    photos: tab.texts(css(".contact-sheet li")),
    pixels: List.filled_by(48, i => {
      along = 40.0 + 20.0 * F64(i % 4)
      tab.color_at(css(".contact-sheet li:nth-child({i / 4 + 1}) canvas"), along, along)
    }),
  }

  expect sheet.photos.size == 12
  if button is not none { tab.click("Close") }
  sheet
}

pub const latest_button = "See your contact sheet"
pub const unsaved_warning = "so it only lasts for this visit"

pub fn film_of(assignment: Assignment, stars: Str) -> Text {
  json.encode(Film(sheet_of(assignment, stars)))
}

pub fn old_film_of(stars: Str) -> Text { old_text_of(sheet_of(:press_day, stars)) }
