// What the page stored before it had assignments and an album, and may still store in an old tab.
import test_tabs { css }
import ../helpers {
  assignment_cards, finish_shoot, latest_button, old_film_of, open_assignments, open_page,
  read_sheet, ticked_lessons, unsaved_warning,
}

with test_tabs

test "what the page stored before there were assignments is Press Day's" {
  set_time_limit(3m)
  tab = open_page(stored: [
    ("best-stars", "20"),
    ("contact-sheet", old_film_of("300000000000")),
    ("lessons", `["cancel","turn"]`),
  ])
  expect assignment_cards(tab)[0]
    == "Press Day Won To win: 12 stars or more. Your best is 20 of 36 stars."
  expect open_assignments(tab) == ["Press Day", "The Red Carpet"]
  expect ticked_lessons(tab) == ["Cancel a pair", "Look round the back"]
  before = read_sheet(tab, button: latest_button)
  expect before.score == "3 of 36 stars. Your best is 20."
    and read_sheet(tab, button: "Album: Press Day") == before

  finish_shoot(tab, :red_carpet)
  tab.reload()
  expect read_sheet(tab, button: latest_button).outcome.starts_with("The Red Carpet")
    and read_sheet(tab, button: "Album: Press Day") == before
}

test "sheets from a tab that still has the old page enter the album only if they're better" {
  set_time_limit(2m)
  tab = open_page()
  for (stars, best) in [("330000000000", 6), ("300000000000", 6), ("333000000000", 9)] {
    tab.store(:local, "contact-sheet", old_film_of(stars))
    expect read_sheet(tab, button: "Album: Press Day").score
      == "{best} of 36 stars. Your best is {best}."
  }
}

test "an old sheet isn't written over while the browser has no other copy" {
  set_time_limit(3m)
  old_film = old_film_of("300000000000")

  // Of the browser's 5 MB, this leaves room to replace a sheet, but not to add one.
  filler = "x".repeat(5 * 1024 * 1024 - old_film.size * 3 / 2)
  tab = open_page(stored: [("contact-sheet", old_film), ("best-stars", "20"), ("filler", filler)])
  finish_shoot(tab, :red_carpet)
  tab.click("Close")
  expect read_sheet(tab, button: latest_button).outcome.starts_with("The Red Carpet")
    and tab.has_text(css(".desk"), unsaved_warning)
  tab.reload()
  expect read_sheet(tab, button: "Album: Press Day").score == "3 of 36 stars. Your best is 20."
}

test "a tab that once couldn't store its sheet still puts an old page's in the album" {
  set_time_limit(3m)
  tab = open_page()
  tab.set_storage_full(true)
  finish_shoot(tab, :press_day)
  tab.click("Close")
  tab.set_storage_full(false)
  tab.store(:local, "contact-sheet", old_film_of("333333333000"))
  finish_shoot(tab, :press_day)
  tab.reload()
  expect read_sheet(tab, button: "Album: Press Day").score == "27 of 36 stars. Your best is 27."
}
