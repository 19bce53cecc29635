// Two tabs that share a browser. Those that fill it are in full_browser.tests.
import test_tabs { css, wait }
import ../helpers {
  comb_first_patches, comb_middle_flat, finish_shoot, latest_button, open_assignments, open_page,
  read_sheet, start_shoot,
}

with test_tabs

test "of two tabs that are shooting at once, both keep the shoot that's finished last" {
  set_time_limit(5m)

  // The one that's finished last was started first, and is the worse.
  slow = start_shoot()
  slow.press("p")
  quick = start_shoot()
  comb_middle_flat(quick)
  wait(5s)
  slow.click("Resume")
  wait(95s)
  expect read_sheet(quick).score == "3 of 36 stars. Your best is 3."
    and slow.count(css(".camera")) == 3
  wait(6s)
  last = read_sheet(slow)
  expect read_sheet(slow).score == "0 of 36 stars. Your best is 3." and read_sheet(quick) == last

  slow.close()
  quick.reload()
  expect read_sheet(quick, button: latest_button) == last
}

test "of two tabs, the better sheet is the album's and the later is the latest" {
  set_time_limit(6m)
  later = start_shoot()
  comb_middle_flat(later)
  later.press("p")
  better = start_shoot()
  comb_first_patches(better, 5)
  later.click("Resume")
  wait(46s)
  expect read_sheet(better).score == "15 of 36 stars. Your best is 15."
  better.close()
  wait(55s)

  later.reload()
  expect read_sheet(later, button: latest_button).score == "3 of 36 stars. Your best is 15."
  expect read_sheet(later, button: "Album: Press Day").score == "15 of 36 stars. Your best is 15."
  expect open_assignments(later) == ["Press Day", "The Red Carpet"]
}

test "a shoot that's paused in its last flash gives way to one from another tab" {
  set_time_limit(5m)
  paused = start_shoot()
  wait(96s)
  expect test_tabs.becomes_true(5s, () => paused.has_text(css(".desk h2"), "12 of 12"))
  paused.press("p")
  finish_shoot(open_page(), :press_day, cover_shots: 1)
  paused.click("Resume")
  wait(2s)
  expect read_sheet(paused, button: latest_button).score == "3 of 36 stars. Your best is 3."
}
