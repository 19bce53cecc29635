// What the browser keeps from one visit to the next.
import test_tabs { BrowserTab, TestColor, css, wait }
import ./helpers {
  comb_middle_flat, drag, first_parting, first_whorl, fur_sample, latest_button, leave_last_two,
  left_whorl, next_frame, open_page, point_at, right_whorl, start_shoot, tally, ticked_lessons,
  turn_to_last_two, unsaved_warning,
}

with test_tabs

// The contact sheet's words, and some pixels from each of its portraits.
fn read_sheet(tab: BrowserTab) -> (List<Text>, List<TestColor>) {
  expect tab.count(css(".contact-sheet li")) == 12
  colors = List.filled_by(48, i => {
    along = 40.0 + 20.0 * F64(i % 4)
    tab.color_at(css(".contact-sheet li:nth-child({i / 4 + 1}) canvas"), along, along)
  })

  (tab.texts(css(".contact-sheet h2, .score, .contact-sheet li")), colors)
}

fn open_sheet(tab: BrowserTab) -> (List<Text>, List<TestColor>) {
  tab.click(latest_button)
  read_sheet(tab)
}

fn smooth_some_fur(tab: BrowserTab) {
  point_at(tab, (0.3, -0.3))
  tab.pointer_down()
  point_at(tab, (0.3, -0.7))
  next_frame()
  tab.pointer_up()
}

test "a contact sheet outlasts a reload, even one in the middle of the next shoot" {
  set_time_limit(3m)
  tab = start_shoot()
  comb_middle_flat(tab)
  wait(100s)
  sheet = read_sheet(tab)
  expect sheet.0[1] == "3 of 36 stars. Your best is 3."

  tab.reload()
  expect tab.count(css("dialog")) == 0 and open_sheet(tab) == sheet
  tab.click("Save as a picture")
  expect test_tabs.becomes_true(5s, () => tab.downloads().size == 1)
  expect tab.downloads()[0].body.size > 1_000_000

  tab.click("Shoot again")
  wait(41s)
  expect tab.count(css(".thumbnails canvas")) == 3
  tab.reload()
  expect tab.is_visible("The dressing room") and open_sheet(tab) == sheet
}

test "ticked lessons outlast a reload, but the coat doesn't" {
  tab = open_page()
  opening = fur_sample(tab)
  drag(tab, [first_whorl, first_parting])
  smooth_some_fur(tab)
  tab.reload()
  next_frame()
  expect ticked_lessons(tab) == ["Cancel a pair", "Smooth the fur"]
  expect tally(tab) == "3 whorls − 1 parting = 2 always" and fur_sample(tab) == opening
}

type Deed = cancel | smooth | turn | gust | last_two | mute | finish_shoot

fn perform(tab: BrowserTab, deed: Deed) {
  match deed {
    :cancel => drag(tab, [first_whorl, first_parting])
    :smooth => smooth_some_fur(tab)
    :turn => helpers.turn_by_wheel(tab, 1.2)
    :gust => tab.click("Blow a gust")
    :last_two => {
      leave_last_two(tab)
      turn_to_last_two(tab)
      drag(tab, [right_whorl, left_whorl])
    }
    :mute => tab.click("Sound")
    :finish_shoot => {
      finish_shoot(tab, combs_first: true)
      tab.click("Close")
    }
  }
}

// This earns three stars if the first patch is combed, and otherwise none.
fn finish_shoot(tab: BrowserTab, combs_first: Bool) {
  tab.click("Start the shoot")
  wait(1500ms)
  if combs_first { comb_middle_flat(tab) }
  wait(100s)
}

fn dressing_room(tab: BrowserTab) -> (List<Text>, Text?) {
  (tab.texts(css(".desk")), tab.attribute("Sound", "aria-pressed"))
}

test "whatever a deed leaves in the dressing room is there on the next visit" {
  set_time_limit(3m)
  deed = each(Deed.all)
  tab = open_page()
  at_first = dressing_room(tab)
  perform(tab, deed)
  on_leaving = dressing_room(tab)
  tab.close()
  expect on_leaving != at_first and dressing_room(open_page()) == on_leaving
}

fn score(tab: BrowserTab) -> Text { tab.texts(css(".score")).join("") }

test "a sheet is stored as its last photo is taken, before the flash has faded" {
  set_time_limit(3m)
  tab = start_shoot()
  wait(96s)
  expect test_tabs.becomes_true(5s, () => tab.has_text(css(".desk h2"), "12 of 12"))
  tab.reload()
  tab.click(latest_button)
  expect score(tab) == "0 of 36 stars. Your best is 0." and tab.count(css(".unsaved")) == 0
}

test "a best score and a sound setting count without a sheet" {
  tab = open_page(stored: [("best-stars", "20"), ("sound", "false")])
  expect tab.is_visible("Your best is 20 of 36 stars.") and not tab.is_visible(latest_button)
  expect tab.attribute("Sound", "aria-pressed") == "false"
}

test "a damaged sheet is left out, with nothing else lost, and the next is kept as usual" {
  set_time_limit(3m)
  tab = open_page()
  tab.store(:local, "best-stars", "20")
  smooth_some_fur(tab)
  finish_shoot(tab, combs_first: false)
  kept = tab.stored(:local, "contact-sheet") else panic("the sheet was kept")
  for damaged in [kept.replace("Vanity", "Sanity"), "", "[]", kept.first_bytes(kept.size / 2)] {
    tab.store(:local, "contact-sheet", damaged)
    tab.reload()
    expect tab.is_visible("Your best is 20 of 36 stars.") and not tab.is_visible(latest_button)
    expect ticked_lessons(tab) == ["Smooth the fur"]
  }

  finish_shoot(tab, combs_first: true)
  tab.reload()
  tab.click(latest_button)
  expect score(tab) == "3 of 36 stars. Your best is 20."
}

test "a sheet that can't be stored lasts for the visit, and the player is told until one can" {
  set_time_limit(3m)
  tab = open_page()
  tab.set_storage_full(true)
  finish_shoot(tab, combs_first: true)
  sheet = read_sheet(tab)
  expect tab.has_text(css(".contact-sheet"), unsaved_warning)
  tab.click("Close")
  expect tab.has_text(css(".desk"), unsaved_warning) and open_sheet(tab) == sheet

  tab.click("Close")
  tab.set_storage_full(false)
  finish_shoot(tab, combs_first: false)
  expect score(tab) == "0 of 36 stars. Your best is 3."
    and not tab.has_text(css("main"), unsaved_warning)
}

test "of two tabs that are shooting at once, both keep the shoot that's finished last" {
  set_time_limit(5m)

  // The one that's finished last was started first, and is the worse.
  slow = start_shoot()
  slow.press("p")
  quick = start_shoot()
  comb_middle_flat(quick)
  wait(5s)
  slow.click("Resume")
  wait(95s)
  expect score(quick) == "3 of 36 stars. Your best is 3." and slow.count(css(".camera")) == 3
  wait(6s)
  last = read_sheet(slow)
  expect score(slow) == "0 of 36 stars. Your best is 3." and read_sheet(quick) == last

  slow.close()
  quick.reload()
  expect open_sheet(quick) == last
}

test "lessons from two tabs add up, and one that can't be stored is still ticked" {
  (one, other) = (open_page(), open_page())
  smooth_some_fur(one)
  other.click("Blow a gust")
  one.reload()
  one.set_storage_full(true)
  drag(one, [first_whorl, first_parting])
  expect ticked_lessons(one) == ["Cancel a pair", "Smooth the fur", "Make a mess"]
}

test "a shoot that's paused in its last flash gives way to one from another tab" {
  set_time_limit(5m)
  paused = start_shoot()
  wait(96s)
  expect test_tabs.becomes_true(5s, () => paused.has_text(css(".desk h2"), "12 of 12"))
  paused.press("p")
  finish_shoot(open_page(), combs_first: true)
  paused.click("Resume")
  wait(2s)
  paused.click(latest_button)
  expect score(paused) == "3 of 36 stars. Your best is 3."
}
