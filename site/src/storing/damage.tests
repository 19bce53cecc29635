// What's left when a stored sheet is damaged or lost.
import test_tabs { css, wait }
import ../helpers {
  assignment_cards, film_of, finish_shoot, latest_button, open_assignments, open_page, read_sheet,
  smooth_some_fur, ticked_lessons,
}

with test_tabs

test "a damaged sheet is left out, with nothing else lost, and the next is kept as usual" {
  set_time_limit(3m)
  tab = open_page()
  tab.store(:local, "best-stars", "20")
  smooth_some_fur(tab)
  finish_shoot(tab, :press_day)
  kept = tab.stored(:local, "contact-sheet") else panic("the sheet was kept")
  for damaged in [kept.replace("Vanity", "Sanity"), "", "[]", kept.first_bytes(kept.size / 2)] {
    tab.store(:local, "contact-sheet", damaged)
    tab.reload()
    expect tab.is_visible("Your best is 20 of 36 stars.") and not tab.is_visible(latest_button)
    expect ticked_lessons(tab) == ["Smooth the fur"]
  }

  finish_shoot(tab, :press_day, cover_shots: 1)
  tab.reload()
  expect read_sheet(tab, button: latest_button).score == "3 of 36 stars. Your best is 20."
}

test "a damaged album sheet is left out, the rest stays, and the next sheet takes its place" {
  set_time_limit(4m)
  won = film_of(:red_carpet, "222222111111")
  tab = open_page(stored: [
    ("best-stars", "15"),
    ("album/press_day", film_of(:press_day, "333330000000")),
    ("best-stars/red_carpet", "31"),
    ("album/red_carpet", won),
    ("won/red_carpet", "true"),
  ])
  finish_shoot(tab, :nowhere_to_hide)
  tab.click("Close")
  cards = assignment_cards(tab)
  tab.store(:local, "album/red_carpet", won.first_bytes(won.size / 2))
  tab.reload()
  expect assignment_cards(tab) == cards and open_assignments(tab).size == 3
  expect tab.count(css(".album")) == 2 and not tab.is_visible("Album: The Red Carpet")

  finish_shoot(tab, :red_carpet)
  tab.reload()
  expect read_sheet(tab, button: "Album: The Red Carpet") == read_sheet(tab, button: latest_button)
    and assignment_cards(tab) == cards
}

test "an album sheet that's open can still be closed, if the browser loses it meanwhile" {
  set_time_limit(2m)
  tab = open_page(stored: [("album/press_day", film_of(:press_day, "300000000000"))])
  tab.click("Album: Press Day")
  tab.store(:local, "album/press_day", none)
  tab.click("Close")
  tab.click("Blow a gust")
  wait(2s)
  expect helpers.tally(tab) == "4 whorls − 2 partings = 2 always" and tab.count(css(".album")) == 0
}
