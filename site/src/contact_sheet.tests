// What a contact sheet shows. The tests of keeping one are in storing/.
import json
import test_tabs { BrowserTab, TestColor, css, wait }
import vectors { vec3 }
import ./helpers { comb_middle_flat, film_of, latest_button, open_page, read_sheet, start_shoot }
import ./rules/coat { Coat }
import ./rules/film { Film }
import ./rules/helpers as rules
import ./rules/photo { Photo }
import ./rules/sphere { Patch }

with test_tabs

// Whether the editor's red ring is on a portrait, whose patch has this radius.
fn is_ringed(tab: BrowserTab, number: Int, radius: F64) -> Bool {
  canvas = css(".contact-sheet li:nth-child({number}) canvas")
  half = tab.bounding_box(canvas).width / 2.0
  [0.0, 1.0, 2.0, 3.0, 4.0, 5.0].any(angle => {
    (x, y) = (radius.sin() * angle.cos(), 0.12 + radius.sin() * angle.sin())
    color = tab.color_at(canvas, half + x * half / 1.38, half + y * half / 1.38)
    color == TestColor { r: 0xe0, g: 0x12, b: 0x3c, a: 255 }
  })
}

test "the contact sheet shows each photo as it was taken, and the next shoot starts afresh" {
  set_time_limit(3m)
  tab = start_shoot()
  comb_middle_flat(tab)
  promised = tab.texts(css(".forecast"))[0].replace("★★★ ", "")
  wait(100s)

  frames = tab.texts(css(".contact-sheet li"))
  expect frames.size == 12
  expect frames[0] == "Vanity Fur ★★★ Cover shot {promised}"
  expect frames[1] == "Rolling Comb ☆☆☆ Disaster 1 cowlick in the patch"
  expect frames[2..].all(frame => frame.contains("☆☆☆ Disaster"))
  expect not is_ringed(tab, 1, 0.36) and is_ringed(tab, 2, 0.38)
  expect tab.is_visible("Bad hair day shocks nation")
  expect tab.texts(css(".outcome"))
    == ["Press Day: not won. 1 of 12 photos passed. To win: 12 stars or more."]
  expect tab.texts(css(".score")) == ["3 of 36 stars. Your best is 3."]

  tab.click("Save as a picture")
  expect test_tabs.becomes_true(5s, () => tab.downloads().size == 1)
  picture = tab.downloads()[0]
  expect picture.name == "contact-sheet.png" and picture.body[1..4] == "PNG".bytes

  // A blank picture would pack much smaller than one that's full of fur.
  expect picture.body.size > 1_000_000

  tab.click("Close")
  tab.click(latest_button)
  expect tab.texts(css(".contact-sheet li")) == frames

  tab.click("Shoot again")
  expect tab.count(css(".thumbnails canvas")) == 0
  wait(17s)
  expect tab.texts(css(".thumbnails .stars")) == ["☆☆☆"]
  wait(85s)
  expect tab.texts(css(".score")) == ["0 of 36 stars. Your best is 3."]
  tab.reload()
  expect tab.is_visible("Your best is 3 of 36 stars.")
}

test "a sheet's headline goes by its stars" {
  set_time_limit(2m)
  tab = open_page()
  for (photos, stars, headline) in [
    ("331000000000", 7, "Bad hair day shocks nation"),
    ("332000000000", 8, "Is tousled the new smooth?"),
    ("333332000000", 17, "Is tousled the new smooth?"),
    ("333333000000", 18, "Ginger turns heads"),
    ("333333333000", 27, "Ginger turns heads"),
    ("333333333100", 28, "A well-rounded triumph"),
    ("333333333332", 35, "A well-rounded triumph"),
    ("333333333333", 36, "Flawless, as far as anyone can see"),
  ] {
    tab.store(:local, "contact-sheet", film_of(:press_day, photos))
    sheet = read_sheet(tab, button: latest_button)
    expect sheet.score.starts_with("{stars} of 36 stars.") and sheet.headline == headline
  }
}

// Disasters whose cowlick is right under the eyes, at the odd numbers.
fn open_sheet_of_disasters() -> BrowserTab {
  var sheet = rules.sheet_of(:red_carpet, "030303030303")
  coat = Coat.groomed(vec3(0.0, 1.0, 0.0))
  for i in 0..12 by 2 {
    patch = Patch { center: vec3(0.0, 0.9.cos(), 0.9.sin()), radius: 1.0 }
    sheet.photos[i] = Photo(sheet.photos[i].magazine, coat, patch)
  }

  tab = open_page()
  tab.store(:local, "contact-sheet", json.encode(Film(sheet)))
  tab.click(latest_button)
  expect tab.count(css(".contact-sheet li.disaster")) == 6
  tab
}

// The color at a point of the sitter, who's tilted in the frame.
fn sitter_color(tab: BrowserTab, number: Int, x: F64, y: F64) -> TestColor {
  canvas = css(".contact-sheet li:nth-child({number}) canvas")
  half = tab.bounding_box(canvas).width / 2.0
  tilt = 0.6 * (2.4 * F64(number)).sin()
  (across, up) = (x * tilt.cos() - y * tilt.sin(), x * tilt.sin() + y * tilt.cos() - 0.12)
  tab.color_at(canvas, half + across * half / 1.38, half - up * half / 1.38)
}

test "five disasters have five backdrops and five faces, with no fur in their eyes" {
  set_time_limit(2m)
  tab = open_sheet_of_disasters()
  var backdrops = Set<TestColor>(), eyes = Set<List<Bool>>()
  for number in [1, 3, 5, 7, 9] {
    _ = backdrops.add(tab.color_at(css(".contact-sheet li:nth-child({number}) canvas"), 1.0, 1.0))
    colors = List.filled_by(32, i => {
      x = (if i < 16 { -0.21 } else { 0.21 }) + 0.08 * (F64(i % 4) - 1.5)
      sitter_color(tab, number, x, 1.1 + 0.08 * (F64(i / 4 % 4) - 1.5))
    })

    // An eye is black and white.
    expect colors.all(color => color.r <= color.b)
    _ = eyes.add(colors.map(color => color.r > 128))
  }

  expect backdrops.size == 5 and eyes.size == 5
}
