// What the browser keeps from one visit to the next.
import test_tabs { BrowserTab, TestColor, css, wait }
import ./helpers {
  comb_middle_flat, drag, finish_shoot, first_parting, first_whorl, fur_sample, latest_button,
  leave_last_two, left_whorl, next_frame, open_page, point_at, read_sheet, right_whorl, start_shoot,
  tally, ticked_lessons, turn_to_last_two, unsaved_warning,
}

with test_tabs

fn smooth_some_fur(tab: BrowserTab) {
  point_at(tab, (0.3, -0.3))
  tab.pointer_down()
  point_at(tab, (0.3, -0.7))
  next_frame()
  tab.pointer_up()
}

test "a contact sheet outlasts a reload, even one in the middle of the next shoot" {
  set_time_limit(3m)
  tab = start_shoot()
  comb_middle_flat(tab)
  wait(100s)
  sheet = read_sheet(tab)
  expect sheet.score == "3 of 36 stars. Your best is 3."

  tab.reload()
  expect tab.count(css("dialog")) == 0 and read_sheet(tab, button: latest_button) == sheet
  tab.click(latest_button)
  tab.click("Save as a picture")
  expect test_tabs.becomes_true(5s, () => tab.downloads().size == 1)
  expect tab.downloads()[0].body.size > 1_000_000

  tab.click("Shoot again")
  wait(41s)
  expect tab.count(css(".thumbnails canvas")) == 3
  tab.reload()
  expect tab.is_visible("The dressing room") and read_sheet(tab, button: latest_button) == sheet
}

test "ticked lessons outlast a reload, but the coat doesn't" {
  tab = open_page()
  opening = fur_sample(tab)
  drag(tab, [first_whorl, first_parting])
  smooth_some_fur(tab)
  tab.reload()
  next_frame()
  expect ticked_lessons(tab) == ["Cancel a pair", "Smooth the fur"]
  expect tally(tab) == "3 whorls − 1 parting = 2 always" and fur_sample(tab) == opening
}

type Deed = cancel | smooth | turn | gust | last_two | mute | shoot

fn perform(tab: BrowserTab, deed: Deed) {
  match deed {
    :cancel => drag(tab, [first_whorl, first_parting])
    :smooth => smooth_some_fur(tab)
    :turn => helpers.turn_by_wheel(tab, 1.2)
    :gust => tab.click("Blow a gust")
    :last_two => {
      leave_last_two(tab)
      turn_to_last_two(tab)
      drag(tab, [right_whorl, left_whorl])
    }
    :mute => tab.click("Sound")
    :shoot => {
      finish_shoot(tab, :press_day, cover_shots: 1)
      tab.click("Close")
    }
  }
}

fn dressing_room(tab: BrowserTab) -> (List<Text>, Text?) {
  (tab.texts(css(".desk")), tab.attribute("Sound", "aria-pressed"))
}

test "whatever a deed leaves in the dressing room is there on the next visit" {
  set_time_limit(3m)
  deed = each(Deed.all)
  tab = open_page()
  at_first = dressing_room(tab)
  perform(tab, deed)
  on_leaving = dressing_room(tab)
  tab.close()
  expect on_leaving != at_first and dressing_room(open_page()) == on_leaving
}

test "a sheet is stored as its last photo is taken, before the flash has faded" {
  set_time_limit(3m)
  tab = start_shoot()
  wait(96s)
  expect test_tabs.becomes_true(5s, () => tab.has_text(css(".desk h2"), "12 of 12"))
  tab.reload()
  tab.click(latest_button)
  expect read_sheet(tab).score == "0 of 36 stars. Your best is 0."
    and tab.count(css(".unsaved")) == 0
}

test "a best score and a sound setting count without a sheet" {
  tab = open_page(stored: [("best-stars", "20"), ("sound", "false")])
  expect tab.is_visible("Your best is 20 of 36 stars.") and not tab.is_visible(latest_button)
  expect tab.attribute("Sound", "aria-pressed") == "false"
}

test "a damaged sheet is left out, with nothing else lost, and the next is kept as usual" {
  set_time_limit(3m)
  tab = open_page()
  tab.store(:local, "best-stars", "20")
  smooth_some_fur(tab)
  finish_shoot(tab, :press_day)
  kept = tab.stored(:local, "contact-sheet") else panic("the sheet was kept")
  for damaged in [kept.replace("Vanity", "Sanity"), "", "[]", kept.first_bytes(kept.size / 2)] {
    tab.store(:local, "contact-sheet", damaged)
    tab.reload()
    expect tab.is_visible("Your best is 20 of 36 stars.") and not tab.is_visible(latest_button)
    expect ticked_lessons(tab) == ["Smooth the fur"]
  }

  finish_shoot(tab, :press_day, cover_shots: 1)
  tab.reload()
  expect read_sheet(tab, button: latest_button).score == "3 of 36 stars. Your best is 20."
}

test "a sheet that can't be stored lasts for the visit, and the player is told until one can" {
  set_time_limit(3m)
  tab = open_page()
  tab.set_storage_full(true)
  finish_shoot(tab, :press_day, cover_shots: 1)
  sheet = read_sheet(tab)
  expect tab.has_text(css(".contact-sheet"), unsaved_warning)
  tab.click("Close")
  expect tab.has_text(css(".desk"), unsaved_warning)
    and read_sheet(tab, button: latest_button) == sheet

  tab.set_storage_full(false)
  finish_shoot(tab, :press_day)
  expect read_sheet(tab).score == "0 of 36 stars. Your best is 3."
    and not tab.has_text(css("main"), unsaved_warning)
}

test "of two tabs that are shooting at once, both keep the shoot that's finished last" {
  set_time_limit(5m)

  // The one that's finished last was started first, and is the worse.
  slow = start_shoot()
  slow.press("p")
  quick = start_shoot()
  comb_middle_flat(quick)
  wait(5s)
  slow.click("Resume")
  wait(95s)
  expect read_sheet(quick).score == "3 of 36 stars. Your best is 3."
    and slow.count(css(".camera")) == 3
  wait(6s)
  last = read_sheet(slow)
  expect read_sheet(slow).score == "0 of 36 stars. Your best is 3." and read_sheet(quick) == last

  slow.close()
  quick.reload()
  expect read_sheet(quick, button: latest_button) == last
}

test "lessons from two tabs add up, and one that can't be stored is still ticked" {
  (one, other) = (open_page(), open_page())
  smooth_some_fur(one)
  other.click("Blow a gust")
  one.reload()
  one.set_storage_full(true)
  drag(one, [first_whorl, first_parting])
  expect ticked_lessons(one) == ["Cancel a pair", "Smooth the fur", "Make a mess"]
}

test "a shoot that's paused in its last flash gives way to one from another tab" {
  set_time_limit(5m)
  paused = start_shoot()
  wait(96s)
  expect test_tabs.becomes_true(5s, () => paused.has_text(css(".desk h2"), "12 of 12"))
  paused.press("p")
  finish_shoot(open_page(), :press_day, cover_shots: 1)
  paused.click("Resume")
  wait(2s)
  expect read_sheet(paused, button: latest_button).score == "3 of 36 stars. Your best is 3."
}
