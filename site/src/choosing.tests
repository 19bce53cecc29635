// Choosing an assignment, and winning one to open the next.
import test_tabs { BrowserTab, css, wait }
import ./helpers {
  assignment_cards, comb_first_patches, latest_button, open_assignments, open_page, read_sheet,
  start_assignment, start_shoot, veteran,
}

with test_tabs

fn chosen(tab: BrowserTab) -> List<Text> { tab.texts(css(".assignment[aria-pressed=true] b")) }

test "on a first visit only Press Day can be started, and the others say what opens them" {
  tab = open_page()
  expect assignment_cards(tab) == [
    "Press Day To win: 12 stars or more. No stars yet.",
    "The Red Carpet Locked To win: all twelve photos pass. Win Press Day to open it.",
    "Nowhere to Hide Locked To win: ten photos pass. Win The Red Carpet to open it.",
  ]
  expect open_assignments(tab) == ["Press Day"] and chosen(tab) == ["Press Day"]
  expect tab.count(css(".album")) == 0
}

test "a best of 11 stars leaves The Red Carpet locked" {
  tab = open_page()
  tab.store(:local, "best-stars", "11")
  expect assignment_cards(tab)[0]
    == "Press Day To win: 12 stars or more. Your best is 11 of 36 stars."
  expect open_assignments(tab) == ["Press Day"]
}

test "a shoot that's abandoned with 15 stars opens nothing" {
  set_time_limit(3m)
  tab = open_page()
  at_first = assignment_cards(tab)
  start_assignment(tab, :press_day)
  wait(1s)
  comb_first_patches(tab, 5)
  expect tab.texts(css(".desk h2")) == ["★ 15 from 5 of 12 photos"]
  tab.press("p")
  tab.click("Abandon this shoot")
  expect assignment_cards(tab) == at_first
}

test "12 stars open The Red Carpet for good, and the winning sheet offers it" {
  set_time_limit(3m)
  tab = start_shoot()
  comb_first_patches(tab, 4)
  wait(55s)
  sheet = read_sheet(tab)
  expect sheet.outcome == "Press Day: won! 4 of 12 photos passed."
  expect sheet.score == "12 of 36 stars. Your best is 12."
  tab.click("Next: The Red Carpet")
  wait(1s)
  expect tab.count(css(".camera")) == 3

  tab.reload()
  expect open_assignments(tab) == ["Press Day", "The Red Carpet"] and chosen(tab) == ["Press Day"]
  expect assignment_cards(tab)[0]
    == "Press Day Won To win: 12 stars or more. Your best is 12 of 36 stars."
}

test "an assignment that's locked again, by clearing the browser's data, can't be started" {
  tab = open_page(stored: veteran)
  tab.click(css(".assignment.nowhere_to_hide"))
  expect chosen(tab) == ["Nowhere to Hide"]
  tab.store(:local, "won/red_carpet", none)
  expect tab.is_disabled("Start the shoot")
}

test "a sheet that didn't win offers only the same assignment again" {
  set_time_limit(3m)
  tab = open_page(stored: veteran)
  start_assignment(tab, :nowhere_to_hide)
  wait(82s)
  expect read_sheet(tab).outcome.starts_with("Nowhere to Hide: not won.")
  expect tab.texts(css(".contact-sheet button")) == ["Shoot again", "Save as a picture", "Close"]
  tab.reload()
  tab.click(latest_button)
  tab.click("Shoot again")
  wait(1s)
  expect tab.count(css(".camera")) == 6
}

test "the help explains each assignment, the scrums and the album" {
  tab = open_page()
  tab.click("Help")
  for words in [
    "Press Day has twelve cameras in 100 seconds. To win: 12 stars or more.",
    "The Red Carpet has scrums of three, four, then five. To win: all twelve photos pass.",
    "Nowhere to Hide has two scrums of six. To win: ten photos pass.",
    "tinted blind spot",
    "The album keeps",
  ] {
    expect tab.has_text(css(".help"), words)
  }
}
