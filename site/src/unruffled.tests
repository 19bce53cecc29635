// What must leave the fur alone. The tally and the badges can stay the same while hairs move, so
// these turn the ball back to where it was, and compare the fur itself.
import test_tabs { BrowserTab, css, wait }
import ./helpers {
  Spot, drag, first_parting, first_whorl, fur_sample, latest_button, next_frame, open_page,
  pixels_of, point_at, spots_on_ball, start_shoot, tally, turn_by_wheel,
}

with test_tabs

type Control = backdrop | wheel | fingers | arrows

// `way` is 1 or -1.
fn turn(tab: BrowserTab, control: Control, way: F64) {
  match control {
    :backdrop => drag(tab, [(-1.2 * way, 0.0), (-0.4 * way, 0.0)])
    :wheel => turn_by_wheel(tab, way)
    :fingers => {
      (x, y) = pixels_of(tab, (0.0, -0.3))
      tab.finger_down(css(".stage"), x, y)
      tab.finger_down(css(".stage"), x, y + 60.0, finger: 2)
      tab.finger_move(css(".stage"), x + 120.0 * way, y)
      tab.finger_up()
      tab.finger_move(css(".stage"), x + 120.0 * way, y + 60.0, finger: 2)
      tab.finger_up(finger: 2)
    }
    :arrows => {
      key = if way > 0.0 { "right" } else { "left" }
      tab.key_down(key)
      wait(600ms)
      tab.key_up(key)
    }
  }

  next_frame()
}

test "turning the ball and turning it back leaves the fur as it was" {
  set_time_limit(3m)
  control = each(Control.all)
  tab = open_page()
  drag(tab, [(0.3, -0.3), (0.3, -0.7)])
  before = fur_sample(tab)
  turn(tab, control, 1.0)
  expect fur_sample(tab) != before
  turn(tab, control, -1.0)
  expect fur_sample(tab) == before
}

test "hovering, clicking and waiting leave the fur as it was, even just after a stroke" {
  tab = open_page()
  drag(tab, [(0.3, -0.3), (0.3, -0.7)])
  before = fur_sample(tab)
  point_at(tab, (-0.7, 0.0))
  drag(tab, [first_whorl])
  point_at(tab, (0.7, 0.2))
  tab.press("c")
  wait(5s)
  expect fur_sample(tab) == before
}

test "turning the ball under the comb repaints the fur that passes under it, and no other" {
  tab = open_page()
  before = fur_sample(tab)
  turn_by_wheel(tab, 0.3)
  tab.key_down("c")
  turn_by_wheel(tab, 0.5)
  tab.key_up("c")
  turn_by_wheel(tab, -0.5)
  turn_by_wheel(tab, -0.3)
  after = fur_sample(tab)

  // The comb went down the middle from 0.3 radians to 0.8. A lock is painted beyond its root.
  for i, (x, y) in spots_on_ball() {
    if x.abs() < 0.1 and -0.7 < y < -0.4 { expect after[i] != before[i] }
    if x.abs() > 0.55 or y > 0.25 { expect after[i] == before[i] }
  }
}

test "a stroke that goes round below the ball doesn't comb its underside" {
  tab = open_page()
  turn_by_wheel(tab, 1.5)
  underside = helpers.colors_near(tab, "#fur", (0.0, 0.0))
  turn_by_wheel(tab, -1.5)
  drag(tab, [(-0.6, -0.5), (-1.3, -0.5), (-1.3, -1.3), (1.3, -1.3), (1.3, -0.5), (0.6, -0.5)])
  turn_by_wheel(tab, 1.5)
  expect helpers.colors_near(tab, "#fur", (0.0, 0.0)) == underside
}

test "a window that loses the focus lets go of the comb and the keys" {
  uses_keys = each(false, true)
  tab = open_page()
  before = fur_sample(tab)
  point_at(tab, (0.3, -0.3))
  if uses_keys {
    tab.key_down("c")
    tab.key_down("right")
  } else {
    tab.pointer_down()
  }

  tab.hide()
  tab.show()
  point_at(tab, (-0.5, -0.3))
  wait(1s)
  expect fur_sample(tab) == before and not tab.is_visible("Resume")
}

// Makes a stroke, and expects it to be there still after each of the clicks.
fn expect_stroke_outlasts(tab: BrowserTab, path: [Spot], clicks: [Text]) {
  uncombed = fur_sample(tab)
  drag(tab, path)
  combed = (fur_sample(tab), tally(tab))
  expect combed.0 != uncombed
  for target in clicks {
    tab.click(target)
    next_frame()
    expect (fur_sample(tab), tally(tab)) == combed
  }
}

test "a canceled pair stays canceled when the help is opened and closed" {
  tab = open_page()
  expect_stroke_outlasts(tab, [first_whorl, first_parting], ["Help", "Got it"])
  expect tally(tab) == "2 whorls − 0 partings = 2 always"
}

test "a stroke outlasts pausing, facing a camera, switching the sound and abandoning the shoot" {
  set_time_limit(2m)
  tab = start_shoot()

  // A swing stops just short, so it takes a few before another leaves every pixel where it was.
  for _ in 0..6 {
    tab.press("n")
    next_frame()
  }

  clicks: List<Text> = [
    "Pause", "Resume", css(".camera"), "Sound", "Sound", "Pause", "Abandon this shoot",
  ]
  expect_stroke_outlasts(tab, [(-0.6, -0.5), (0.6, -0.5)], clicks)
}

test "a stroke outlasts opening, saving and closing the contact sheet" {
  set_time_limit(3m)
  tab = start_shoot()
  wait(100s)
  tab.click("Close")
  wait(2s)  // Any gust has blown out by then.
  clicks: List<Text> = [latest_button, "Save as a picture", "Close"]
  expect_stroke_outlasts(tab, [(-0.6, -0.5), (0.6, -0.5)], clicks)
}

test "a stroke outlasts the shortcuts, a countdown, a photo and the loss of the focus" {
  set_time_limit(2m)
  tab = start_shoot()
  drag(tab, [(-0.6, -0.5), (0.6, -0.5)])
  combed = fur_sample(tab)
  for key in ["?", "escape", "p", "escape", "g"] { tab.press(key) }
  wait(15s)
  tab.hide()
  tab.show()
  next_frame()
  expect tab.count(css(".thumbnails canvas")) == 1 and fur_sample(tab) == combed
}
