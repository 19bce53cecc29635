// What a tab holds while the browser is full, and stores once there's room.
import random
import test_tabs { BrowserTab, css, wait }
import ../helpers {
  assignment_cards, comb_first_patches, drag, film_of, finish_shoot, first_parting, first_whorl,
  latest_button, old_film_of, open_assignments, open_page, read_sheet, smooth_some_fur, start_shoot,
  ticked_lessons, unsaved_warning,
}
import ../player { KnownLuck }
import ../state/luck { Luck }

with test_tabs, Luck = KnownLuck {}

test "a sheet that can't be stored lasts for the visit, and the player is told until one can" {
  set_time_limit(3m)
  tab = open_page()
  tab.set_storage_full(true)
  finish_shoot(tab, :press_day, cover_shots: 1)
  sheet = read_sheet(tab)
  expect tab.has_text(css(".contact-sheet"), unsaved_warning)
  tab.click("Close")
  expect tab.has_text(css(".desk"), unsaved_warning)
    and read_sheet(tab, button: latest_button) == sheet

  tab.set_storage_full(false)
  finish_shoot(tab, :press_day)
  expect read_sheet(tab).score == "0 of 36 stars. Your best is 3."
    and not tab.has_text(css("main"), unsaved_warning)
}

test "a win that can't be stored lasts for the visit, and is stored once there's room" {
  set_time_limit(4m)
  tab = start_shoot()
  tab.set_storage_full(true)
  comb_first_patches(tab, 4)
  wait(55s)
  expect tab.has_text(css(".contact-sheet"), unsaved_warning)
  tab.click("Close")
  kept = read_sheet(tab, button: "Album: Press Day")
  expect open_assignments(tab).size == 2 and tab.stored(:local, "won/press_day") is none

  tab.set_storage_full(false)
  finish_shoot(tab, :red_carpet)
  tab.click("Close")
  expect not tab.has_text(css(".desk"), unsaved_warning)
  tab.reload()
  expect open_assignments(tab).size == 2 and read_sheet(tab, button: "Album: Press Day") == kept
}

// A tab that's hidden draws no frames, which halves the time that these tests take.
fn open_hidden() -> BrowserTab {
  tab = open_page()
  tab.hide()
  tab
}

// Brings a hidden tab forward to win these stars on Press Day, and returns its photos' words.
fn earn(tab: BrowserTab, stars: Int) -> List<Text> {
  tab.show()
  finish_shoot(tab, :press_day, cover_shots: stars / 3)
  sheet = read_sheet(tab)
  expect sheet.score.starts_with("{stars} of 36 stars.")
  tab.click("Close")
  tab.hide()
  sheet.photos
}

// One tab earns the first of these scores while the browser is full. Once there's room, another
// tab earns the second, and the first tab the third.
fn expect_best_is_kept(stars: [Int; 3]) {
  (one, other) = (open_hidden(), open_hidden())
  one.set_storage_full(true)
  held = earn(one, stars[0])
  expect one.has_text(css(".desk"), unsaved_warning)
  one.set_storage_full(false)
  sheets = [held, earn(other, stars[1]), earn(one, stars[2])]

  best = max(stars[0], max(stars[1], stars[2]))
  finest = sheets[stars.find(best) else panic("it's one of them")]
  for tab in [one, other] {
    tab.show()
    for reloads in [false, true] {
      if reloads { tab.reload() }
      expect assignment_cards(tab)[0]
        == "Press Day Won To win: 12 stars or more. Your best is {best} of 36 stars."
      expect read_sheet(tab, button: "Album: Press Day").photos == finest
        and read_sheet(tab, button: latest_button).photos == sheets[2]
      expect not tab.has_text(css(".desk"), unsaved_warning)
    }
  }
}

test "a tab that once couldn't store a result stores a later best, over another tab's" {
  set_time_limit(10m)
  expect_best_is_kept([3, 6, 24])
}

test "a best that a tab is holding is stored with its next shoot, over another tab's" {
  set_time_limit(10m)
  expect_best_is_kept([15, 6, 3])
}

test "a result that a tab is holding gives way to another tab's best" {
  set_time_limit(10m)
  expect_best_is_kept([3, 24, 6])
}

test "lessons from two tabs add up, and one that can't be stored is still ticked" {
  (one, other) = (open_page(), open_page())
  smooth_some_fur(one)
  other.click("Blow a gust")
  one.reload()
  one.set_storage_full(true)
  drag(one, [first_whorl, first_parting])
  expect ticked_lessons(one) == ["Cancel a pair", "Smooth the fur", "Make a mess"]
}

test "a tab that once couldn't store a lesson stores it with its next, beside another tab's" {
  set_time_limit(2m)
  (one, other) = (open_page(), open_page())
  one.set_storage_full(true)
  drag(one, [first_whorl, first_parting])
  one.set_storage_full(false)
  other.click("Blow a gust")
  helpers.turn_by_wheel(one, 1.2)
  one.reload()
  expect ticked_lessons(one) == ["Cancel a pair", "Look round the back", "Make a mess"]
}

// A Press Day sheet, written as the stars of its twelve photos. Two may differ and have one score.
fn draw_sheet(edit rng: random.Rng, score: Int) -> Text {
  var photos = List.filled_by(12, i => (score + i) / 12)
  rng.shuffle(edit photos)
  photos.map(stars => "{stars}").join("")
}

fn score_of(sheet: Str) -> Int { sheet.bytes.sum(digit => Int(digit - '0')) }

// On Press Day that's the first to have the most stars.
fn finest_of(sheets: [Text]) -> Text {
  sheets.first_where(sheet => sheets.all(other => score_of(other) <= score_of(sheet)))
    else panic("there's a sheet")
}

// A shoot takes too long to play this often. So the page gets each result as a sheet from before
// the album, which it adds just as it does its own, and the test stands in for the other tab.
test "whenever there's room, the browser ends up with the best of all that any tab has finished" {
  set_time_limit(5m)
  var rng = random.new(each(0..3))
  var stored = List<Text>(), held = List<Text>()
  tab = open_page()
  for round in 0..30 {
    tab.set_storage_full(false)
    if stored.is_empty() or rng.below(2) == 0 {
      stored.push(draw_sheet(edit rng, round + rng.below(4)))
      is_heard = rng.below(3) > 0
      tab.store(:local, "best-stars", "{score_of(finest_of(stored))}", is_heard: is_heard)
      tab.store(
        :local,
        "album/press_day",
        film_of(:press_day, finest_of(stored)),
        is_heard: is_heard,
      )
      if score_of(finest_of(stored)) >= 12 { tab.store(:local, "won/press_day", "true") }
    }

    is_full = rng.below(2) == 0
    tab.set_storage_full(is_full)
    held.push(draw_sheet(edit rng, round + rng.below(4)))
    tab.store(:local, "contact-sheet", old_film_of(held[held.size - 1]))
    if not is_full { stored.append(replace(edit held, [])) }

    (kept, shown) = (finest_of(stored), finest_of(stored + held))
    expect tab.stored(:local, "best-stars") == "{score_of(kept)}"
    expect tab.stored(:local, "album/press_day") == film_of(:press_day, kept)
    expect (tab.stored(:local, "won/press_day") == "true") == (score_of(kept) >= 12)
    expect assignment_cards(tab)[0].ends_with("Your best is {score_of(shown)} of 36 stars.")
    expect tab.has_text(css(".desk"), unsaved_warning) == (shown != kept)

    tab.store(:local, "contact-sheet", none)
    if rng.below(8) == 0 {
      tab.reload()
      held.clear()
    }
  }
}
