// Which sheet the album keeps, and how that differs from the latest and from the best score.
import test_tabs
import ../helpers { film_of, finish_shoot, latest_button, open_assignments, open_page, read_sheet }
import ../player { KnownLuck, Player }
import ../rules/helpers as rules { homes_near }
import ../state/luck { Luck }

with test_tabs

test "a win enters the album in place of a loss with more stars, which stay the best score"
    with Luck = KnownLuck {} {
  set_time_limit(4m)
  loss = film_of(:red_carpet, "333333333220")
  tab = open_page(stored: [
    ("best-stars", "12"),
    ("best-stars/red_carpet", "31"),
    ("album/red_carpet", loss),
  ])
  expect read_sheet(tab, button: "Album: The Red Carpet").outcome
    .starts_with("The Red Carpet: not won. 11 of 12")
  expect open_assignments(tab).size == 2

  var player = Player(tab, :red_carpet)
  player.finish(playing => homes_near(playing.blind_spot()))
  tab.reload()
  kept = read_sheet(tab, button: "Album: The Red Carpet")
  expect kept == read_sheet(tab, button: latest_button) and open_assignments(tab).size == 3
  expect kept.outcome == "The Red Carpet: won! 12 of 12 photos passed."
  expect kept.score == "18 of 36 stars. Your best is 31."
}

test "a shoot that ties with the album's becomes the latest sheet, and leaves the album as it was" {
  set_time_limit(3m)
  tab = open_page(stored: [("album/press_day", film_of(:press_day, "000000000000"))])
  earlier = read_sheet(tab, button: "Album: Press Day")
  finish_shoot(tab, :press_day)
  tab.click("Close")
  later = read_sheet(tab, button: latest_button)
  expect (later.outcome, later.score) == (earlier.outcome, earlier.score)
  expect later.photos != earlier.photos and read_sheet(tab, button: "Album: Press Day") == earlier

  tab.click("Album: Press Day")
  tab.click("Save as a picture")
  expect test_tabs.becomes_true(5s, () => tab.downloads().size == 1)
}
