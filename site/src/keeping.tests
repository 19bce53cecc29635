// What the browser keeps from one visit to the next.
import test_tabs { BrowserTab, TestColor, css, wait }
import ./helpers {
  comb_middle_flat, drag, first_parting, first_whorl, fur_sample, next_frame, open_page, point_at,
  start_shoot, tally,
}

with test_tabs

const sheet_button = "See your contact sheet"

// The contact sheet's words, and some pixels from each of its portraits.
fn read_sheet(tab: BrowserTab) -> (List<Text>, List<TestColor>) {
  expect tab.count(css(".contact-sheet li")) == 12
  colors = List.filled_by(48, i => {
    along = 40.0 + 20.0 * F64(i % 4)
    tab.color_at(css(".contact-sheet li:nth-child({i / 4 + 1}) canvas"), along, along)
  })

  (tab.texts(css(".contact-sheet h2, .score, .contact-sheet li")), colors)
}

fn open_sheet(tab: BrowserTab) -> (List<Text>, List<TestColor>) {
  tab.click(sheet_button)
  read_sheet(tab)
}

fn ticked(tab: BrowserTab) -> List<Text> { tab.texts(css(".lessons .done b")) }

fn smooth_some_fur(tab: BrowserTab) {
  point_at(tab, (0.3, -0.3))
  tab.pointer_down()
  point_at(tab, (0.3, -0.7))
  next_frame()
  tab.pointer_up()
}

test "a contact sheet outlasts a reload, even one in the middle of the next shoot" {
  set_time_limit(3m)
  tab = start_shoot()
  comb_middle_flat(tab)
  wait(100s)
  sheet = read_sheet(tab)
  expect sheet.0[1] == "3 of 36 stars. Your best is 3."

  tab.reload()
  expect tab.count(css("dialog")) == 0 and open_sheet(tab) == sheet
  tab.click("Save as a picture")
  expect test_tabs.becomes_true(5s, () => tab.downloads().size == 1)
  expect tab.downloads()[0].body.size > 1_000_000

  tab.click("Shoot again")
  wait(41s)
  expect tab.count(css(".thumbnails canvas")) == 3
  tab.reload()
  expect tab.is_visible("The dressing room") and open_sheet(tab) == sheet
}

test "ticked lessons outlast a reload, but the coat doesn't" {
  tab = open_page()
  opening = fur_sample(tab)
  drag(tab, [first_whorl, first_parting])
  smooth_some_fur(tab)
  tab.reload()
  next_frame()
  expect ticked(tab) == ["Cancel a pair", "Smooth the fur"]
  expect tally(tab) == "3 whorls − 1 parting = 2 always" and fur_sample(tab) == opening
}

type Deed = cancel | smooth | turn | gust | last_two | mute | finish_shoot

fn perform(tab: BrowserTab, deed: Deed) {
  match deed {
    :cancel => drag(tab, [first_whorl, first_parting])
    :smooth => smooth_some_fur(tab)
    :turn => helpers.turn_by_wheel(tab, 1.2)
    :gust => tab.click("Blow a gust")
    :last_two => {
      drag(tab, [first_whorl, first_parting])
      drag(tab, [helpers.crown, (0.0, 0.0)])
      drag(tab, [(-1.3, -1.2), (-0.671, -0.917)])
      drag(tab, [(0.784, 0.353), (-0.784, -0.353)])
    }
    :mute => tab.click("Sound")
    :finish_shoot => {
      finish_shoot(tab, combs_first: true)
      tab.click("Close")
    }
  }
}

// This earns three stars if the first patch is combed, and otherwise none.
fn finish_shoot(tab: BrowserTab, combs_first: Bool) {
  tab.click("Start the shoot")
  wait(1500ms)
  if combs_first { comb_middle_flat(tab) }
  wait(100s)
}

fn dressing_room(tab: BrowserTab) -> (List<Text>, Text?) {
  (tab.texts(css(".desk")), tab.attribute("Sound", "aria-pressed"))
}

test "whatever a deed leaves in the dressing room is there on the next visit" {
  set_time_limit(3m)
  deed = each(Deed.all)
  tab = open_page()
  at_first = dressing_room(tab)
  perform(tab, deed)
  on_leaving = dressing_room(tab)
  tab.close()
  expect on_leaving != at_first and dressing_room(open_page()) == on_leaving
}
