// When the latest sheet is stored, and what it outlasts.
import test_tabs { css, wait }
import ../helpers { comb_middle_flat, latest_button, read_sheet, start_shoot }

with test_tabs

test "a contact sheet outlasts a reload, even one in the middle of the next shoot" {
  set_time_limit(3m)
  tab = start_shoot()
  comb_middle_flat(tab)
  wait(100s)
  sheet = read_sheet(tab)
  expect sheet.score == "3 of 36 stars. Your best is 3."

  tab.reload()
  expect tab.count(css("dialog")) == 0 and read_sheet(tab, button: latest_button) == sheet
  tab.click(latest_button)
  tab.click("Save as a picture")
  expect test_tabs.becomes_true(5s, () => tab.downloads().size == 1)
  expect tab.downloads()[0].body.size > 1_000_000

  tab.click("Shoot again")
  wait(41s)
  expect tab.count(css(".thumbnails canvas")) == 3
  tab.reload()
  expect tab.is_visible("The dressing room") and read_sheet(tab, button: latest_button) == sheet
}

test "a sheet is stored as its last photo is taken, before the flash has faded" {
  set_time_limit(3m)
  tab = start_shoot()
  wait(96s)
  expect test_tabs.becomes_true(5s, () => tab.has_text(css(".desk h2"), "12 of 12"))
  tab.reload()
  tab.click(latest_button)
  expect read_sheet(tab).score == "0 of 36 stars. Your best is 0."
    and tab.count(css(".unsaved")) == 0
}

test "a shoot is kept from the moment of its last photo, and through one that's abandoned" {
  set_time_limit(3m)
  tab = start_shoot()
  comb_middle_flat(tab)
  wait(95s)
  expect test_tabs.becomes_true(5s, () => tab.has_text(css(".desk h2"), "12 of 12"))
  expect tab.stored(:local, "best-stars") == "3"

  // The last flash hasn't faded yet, so there's still time to pause.
  for _ in 0..2 {
    tab.press("p")
    tab.click("Abandon this shoot")
    tab.click(latest_button)
    expect tab.texts(css(".score")) == ["3 of 36 stars. Your best is 3."]
    expect tab.count(css(".contact-sheet li")) == 12
    tab.click("Shoot again")
  }
}
