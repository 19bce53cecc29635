// What the dressing room has on the next visit: the lessons, the sound setting and the best score.
import test_tabs { BrowserTab, css }
import ../helpers {
  drag, finish_shoot, first_parting, first_whorl, fur_sample, latest_button, leave_last_two,
  left_whorl, next_frame, open_page, right_whorl, smooth_some_fur, tally, ticked_lessons,
  turn_to_last_two,
}

with test_tabs

test "ticked lessons outlast a reload, but the coat doesn't" {
  tab = open_page()
  opening = fur_sample(tab)
  drag(tab, [first_whorl, first_parting])
  smooth_some_fur(tab)
  tab.reload()
  next_frame()
  expect ticked_lessons(tab) == ["Cancel a pair", "Smooth the fur"]
  expect tally(tab) == "3 whorls − 1 parting = 2 always" and fur_sample(tab) == opening
}

test "sound that's turned off stays off" {
  tab = open_page()
  expect tab.attribute("Sound", "aria-pressed") == "true"
  tab.click("Sound")
  tab.reload()
  expect tab.attribute("Sound", "aria-pressed") == "false"
}

type Deed = cancel | smooth | turn | gust | last_two | mute | shoot

fn perform(tab: BrowserTab, deed: Deed) {
  match deed {
    :cancel => drag(tab, [first_whorl, first_parting])
    :smooth => smooth_some_fur(tab)
    :turn => helpers.turn_by_wheel(tab, 1.2)
    :gust => tab.click("Blow a gust")
    :last_two => {
      leave_last_two(tab)
      turn_to_last_two(tab)
      drag(tab, [right_whorl, left_whorl])
    }
    :mute => tab.click("Sound")
    :shoot => {
      finish_shoot(tab, :press_day, cover_shots: 1)
      tab.click("Close")
    }
  }
}

fn dressing_room(tab: BrowserTab) -> (List<Text>, Text?) {
  (tab.texts(css(".desk")), tab.attribute("Sound", "aria-pressed"))
}

test "whatever a deed leaves in the dressing room is there on the next visit" {
  set_time_limit(3m)
  deed = each(Deed.all)
  tab = open_page()
  at_first = dressing_room(tab)
  perform(tab, deed)
  on_leaving = dressing_room(tab)
  tab.close()
  expect on_leaving != at_first and dressing_room(open_page()) == on_leaving
}

test "a best score and a sound setting count without a sheet" {
  tab = open_page(stored: [("best-stars", "20"), ("sound", "false")])
  expect tab.is_visible("Your best is 20 of 36 stars.") and not tab.is_visible(latest_button)
  expect tab.attribute("Sound", "aria-pressed") == "false"
}
