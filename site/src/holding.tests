// What a tab holds while the browser is full, and stores once there's room.
import test_tabs { BrowserTab, css, wait }
import ./helpers {
  assignment_cards, comb_first_patches, drag, first_parting, first_whorl, latest, open_page, read,
  warning,
}
import ./player { KnownLuck }
import ./state/luck { Luck }

with test_tabs, Luck = KnownLuck {}

// A tab that's hidden draws no frames, which halves the time that these tests take.
fn open_hidden() -> BrowserTab {
  tab = open_page()
  tab.hide()
  tab
}

// Returns the words under the sheet's twelve photos.
fn finish_press_day(tab: BrowserTab, stars: Int) -> List<Text> {
  tab.show()
  tab.click("Start the shoot")
  wait(1500ms)
  comb_first_patches(tab, stars / 3)
  expect test_tabs.becomes_true(100s, () => tab.count(css(".contact-sheet")) == 1)
  expect tab.texts(css(".score"))[0].starts_with("{stars} of 36 stars.")
  photos = tab.texts(css(".contact-sheet li"))
  tab.click("Close")
  tab.hide()
  photos
}

// One tab earns the first of these scores while the browser is full. Once there's room, another
// tab earns the second, and the first tab the third.
fn expect_best_is_kept(stars: [Int; 3]) {
  (one, other) = (open_hidden(), open_hidden())
  one.set_storage_full(true)
  held = finish_press_day(one, stars[0])
  expect one.has_text(css(".desk"), warning)
  one.set_storage_full(false)
  sheets = [held, finish_press_day(other, stars[1]), finish_press_day(one, stars[2])]

  best = max(stars[0], max(stars[1], stars[2]))
  finest = sheets[stars.find(best) else panic("it's one of them")]
  for tab in [one, other] {
    tab.show()
    for reloads in [false, true] {
      if reloads { tab.reload() }
      expect assignment_cards(tab)[0]
        == "Press Day Won To win: 12 stars or more. Your best is {best} of 36 stars."
      expect read(tab, "Album: Press Day")[2..] == finest and read(tab, latest)[2..] == sheets[2]
      expect not tab.has_text(css(".desk"), warning)
    }
  }
}

test "a tab that once couldn't store a result stores a later best, over another tab's" {
  set_time_limit(5m)
  expect_best_is_kept([3, 6, 24])
}

test "a best that a tab is holding is stored with its next shoot, over another tab's" {
  set_time_limit(5m)
  expect_best_is_kept([15, 6, 3])
}

test "a result that a tab is holding gives way to another tab's best" {
  set_time_limit(5m)
  expect_best_is_kept([3, 24, 6])
}

test "a tab that once couldn't store a lesson stores it with its next, beside another tab's" {
  set_time_limit(2m)
  (one, other) = (open_page(), open_page())
  one.set_storage_full(true)
  drag(one, [first_whorl, first_parting])
  one.set_storage_full(false)
  other.click("Blow a gust")
  helpers.turn_by_wheel(one, 1.2)
  one.reload()
  expect one.texts(css(".lessons .done b"))
    == ["Cancel a pair", "Look round the back", "Make a mess"]
}
