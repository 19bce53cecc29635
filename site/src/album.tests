// The album, the wins and the best scores, from one visit and one tab to another.
import test_tabs { BrowserTab, css, wait }
import ./helpers {
  assignment_cards, comb_first_patches, comb_middle_flat, film_of, finish_shoot, latest_button,
  old_film_of, open_assignments, open_page, read_sheet, start_shoot, ticked_lessons,
  unsaved_warning,
}
import ./player { KnownLuck, Player }
import ./rules/assignments { Assignment }
import ./rules/helpers as rules { homes_near }
import ./state/luck { Luck }

with test_tabs

test "a win enters the album in place of a loss with more stars, which stay the best score"
    with Luck = KnownLuck {} {
  set_time_limit(4m)
  loss = film_of(:red_carpet, "333333333220")
  tab = open_page(stored: [
    ("best-stars", "12"),
    ("best-stars/red_carpet", "31"),
    ("album/red_carpet", loss),
  ])
  expect read_sheet(tab, button: "Album: The Red Carpet").outcome
    .starts_with("The Red Carpet: not won. 11 of 12")
  expect open_assignments(tab).size == 2

  var player = Player(tab, :red_carpet)
  player.finish(playing => homes_near(playing.blind_spot()))
  tab.reload()
  kept = read_sheet(tab, button: "Album: The Red Carpet")
  expect kept == read_sheet(tab, button: latest_button) and open_assignments(tab).size == 3
  expect kept.outcome == "The Red Carpet: won! 12 of 12 photos passed."
  expect kept.score == "18 of 36 stars. Your best is 31."
}

test "a shoot that ties with the album's becomes the latest sheet, and leaves the album as it was" {
  set_time_limit(3m)
  tab = open_page(stored: [("album/press_day", film_of(:press_day, "000000000000"))])
  earlier = read_sheet(tab, button: "Album: Press Day")
  finish_shoot(tab, :press_day)
  tab.click("Close")
  later = read_sheet(tab, button: latest_button)
  expect (later.outcome, later.score) == (earlier.outcome, earlier.score)
  expect later.photos != earlier.photos and read_sheet(tab, button: "Album: Press Day") == earlier

  tab.click("Album: Press Day")
  tab.click("Save as a picture")
  expect test_tabs.becomes_true(5s, () => tab.downloads().size == 1)
}

test "what the page stored before there were assignments is Press Day's" {
  set_time_limit(3m)
  tab = open_page(stored: [
    ("best-stars", "20"),
    ("contact-sheet", old_film_of("300000000000")),
    ("lessons", `["cancel","turn"]`),
  ])
  expect assignment_cards(tab)[0]
    == "Press Day Won To win: 12 stars or more. Your best is 20 of 36 stars."
  expect open_assignments(tab) == ["Press Day", "The Red Carpet"]
  expect ticked_lessons(tab) == ["Cancel a pair", "Look round the back"]
  before = read_sheet(tab, button: latest_button)
  expect before.score == "3 of 36 stars. Your best is 20."
    and read_sheet(tab, button: "Album: Press Day") == before

  finish_shoot(tab, :red_carpet)
  tab.reload()
  expect read_sheet(tab, button: latest_button).outcome.starts_with("The Red Carpet")
    and read_sheet(tab, button: "Album: Press Day") == before
}

test "sheets from a tab that still has the old page enter the album only if they're better" {
  set_time_limit(2m)
  tab = open_page()
  for (stars, best) in [("330000000000", 6), ("300000000000", 6), ("333000000000", 9)] {
    tab.store(:local, "contact-sheet", old_film_of(stars))
    expect read_sheet(tab, button: "Album: Press Day").score
      == "{best} of 36 stars. Your best is {best}."
  }
}

test "an old sheet isn't written over while the browser has no other copy" {
  set_time_limit(3m)
  old_film = old_film_of("300000000000")

  // Of the browser's 5 MB, this leaves room to replace a sheet, but not to add one.
  filler = "x".repeat(5 * 1024 * 1024 - old_film.size * 3 / 2)
  tab = open_page(stored: [("contact-sheet", old_film), ("best-stars", "20"), ("filler", filler)])
  finish_shoot(tab, :red_carpet)
  tab.click("Close")
  expect read_sheet(tab, button: latest_button).outcome.starts_with("The Red Carpet")
    and tab.has_text(css(".desk"), unsaved_warning)
  tab.reload()
  expect read_sheet(tab, button: "Album: Press Day").score == "3 of 36 stars. Your best is 20."
}

test "a tab that once couldn't store its sheet still puts an old page's in the album" {
  set_time_limit(3m)
  tab = open_page()
  tab.set_storage_full(true)
  finish_shoot(tab, :press_day)
  tab.click("Close")
  tab.set_storage_full(false)
  tab.store(:local, "contact-sheet", old_film_of("333333333000"))
  finish_shoot(tab, :press_day)
  tab.reload()
  expect read_sheet(tab, button: "Album: Press Day").score == "27 of 36 stars. Your best is 27."
}

test "of two tabs, the better sheet is the album's and the later is the latest" {
  set_time_limit(6m)
  later = start_shoot()
  comb_middle_flat(later)
  later.press("p")
  better = start_shoot()
  comb_first_patches(better, 5)
  later.click("Resume")
  wait(46s)
  expect read_sheet(better).score == "15 of 36 stars. Your best is 15."
  better.close()
  wait(55s)

  later.reload()
  expect read_sheet(later, button: latest_button).score == "3 of 36 stars. Your best is 15."
  expect read_sheet(later, button: "Album: Press Day").score == "15 of 36 stars. Your best is 15."
  expect open_assignments(later) == ["Press Day", "The Red Carpet"]
}

test "a damaged album sheet is left out, the rest stays, and the next sheet takes its place" {
  set_time_limit(4m)
  won = film_of(:red_carpet, "222222111111")
  tab = open_page(stored: [
    ("best-stars", "15"),
    ("album/press_day", film_of(:press_day, "333330000000")),
    ("best-stars/red_carpet", "31"),
    ("album/red_carpet", won),
    ("won/red_carpet", "true"),
  ])
  finish_shoot(tab, :nowhere_to_hide)
  tab.click("Close")
  cards = assignment_cards(tab)
  tab.store(:local, "album/red_carpet", won.first_bytes(won.size / 2))
  tab.reload()
  expect assignment_cards(tab) == cards and open_assignments(tab).size == 3
  expect tab.count(css(".album")) == 2 and not tab.is_visible("Album: The Red Carpet")

  finish_shoot(tab, :red_carpet)
  tab.reload()
  expect read_sheet(tab, button: "Album: The Red Carpet") == read_sheet(tab, button: latest_button)
    and assignment_cards(tab) == cards
}

test "a win that can't be stored lasts for the visit, and is stored once there's room" {
  set_time_limit(4m)
  tab = start_shoot()
  tab.set_storage_full(true)
  comb_first_patches(tab, 4)
  wait(55s)
  expect tab.has_text(css(".contact-sheet"), unsaved_warning)
  tab.click("Close")
  kept = read_sheet(tab, button: "Album: Press Day")
  expect open_assignments(tab).size == 2 and tab.stored(:local, "won/press_day") is none

  tab.set_storage_full(false)
  finish_shoot(tab, :red_carpet)
  tab.click("Close")
  expect not tab.has_text(css(".desk"), unsaved_warning)
  tab.reload()
  expect open_assignments(tab).size == 2 and read_sheet(tab, button: "Album: Press Day") == kept
}

test "an album sheet that's open can still be closed, if the browser loses it meanwhile" {
  set_time_limit(2m)
  tab = open_page(stored: [("album/press_day", film_of(:press_day, "300000000000"))])
  tab.click("Album: Press Day")
  tab.store(:local, "album/press_day", none)
  tab.click("Close")
  tab.click("Blow a gust")
  wait(2s)
  expect helpers.tally(tab) == "4 whorls − 2 partings = 2 always" and tab.count(css(".album")) == 0
}
