import test_tabs { css, wait }
import ./helpers {
  drag, first_whorl, next_frame, open_page, parting_color, pixels_of, point_at, shows, tally,
  turn_by_wheel, whorl_color,
}

with test_tabs

const untouched = "3 whorls − 1 parting = 2 always"

test "a drag on the backdrop turns the ball, and doesn't comb it in passing" {
  tab = open_page()

  // This turns it by 0.6 radians, and the pair starts at -0.02 and -0.54.
  drag(tab, [(-1.2, 0.0), (-0.8, 0.0)])
  expect shows(tab, whorl_color, (0.55, 0.0)) and shows(tab, parting_color, (0.06, 0.0))
  expect tally(tab) == untouched
}

test "two fingers turn the ball, and the one that's left doesn't start to comb" {
  tab = open_page()
  (x, y) = pixels_of(tab, first_whorl)
  (far, _) = pixels_of(tab, (0.78, 0.0))
  tab.finger_down(css(".stage"), x, y)
  tab.finger_down(css(".stage"), x, y + 60.0, finger: 2)
  tab.finger_move(css(".stage"), far, y + 60.0, finger: 2)
  tab.finger_up(finger: 2)
  next_frame()
  expect shows(tab, whorl_color, (0.55, 0.0))
  tab.finger_move(css(".stage"), far, y)
  tab.finger_up()
  expect tally(tab) == untouched
}

test "the wheel turns the ball" {
  tab = open_page()
  turn_by_wheel(tab, 0.5)
  expect shows(tab, whorl_color, (-0.02, 0.48))
}

test "a touch that's interrupted lets go of its cowlick" {
  tab = open_page()
  (x, y) = pixels_of(tab, first_whorl)
  tab.finger_down(css(".stage"), x, y)
  tab.cancel_touch()
  point_at(tab, first_whorl)
  point_at(tab, (-0.7, 0.0))
  expect tally(tab) == untouched
}

test "a mouse that's nudged doesn't pull the comb from under a finger" {
  tab = open_page()
  (x, y) = pixels_of(tab, first_whorl)
  tab.finger_down(css(".stage"), x, y)
  point_at(tab, (-0.7, 0.0))
  tab.finger_up()
  expect tally(tab) == untouched
}

test "an arrow turns the ball until it's let go, and combs only while C is held" {
  is_combing = each(false, true)
  tab = open_page()
  if is_combing { tab.key_down("c") }
  tab.key_down("right")
  wait(1s)
  tab.key_up("right")
  expect tally(tab) == if is_combing { "2 whorls − 0 partings = 2 always" } else { untouched }

  next_frame()
  expect not shows(tab, whorl_color, first_whorl)
  stopped = helpers.colors_near(tab, "#fur", (0.0, 0.0))
  wait(1s)
  expect helpers.colors_near(tab, "#fur", (0.0, 0.0)) == stopped
}

test "the mirror shows the whorl on the far side" {
  tab = open_page()
  half = tab.bounding_box(css("#mirror")).width / 2.0
  (x, y) = (half - 0.8 * half / 1.25, half + 0.36 * half / 1.25)
  near = List.filled_by(
    25,
    i => tab.color_at(css("#mirror"), x + F64(i % 5 * 2 - 4), y + F64(i / 5 * 2 - 4)),
  )
  expect near.has(whorl_color)
}

// A page test can't hold the right button down, so the drag is left to test/buttons.mjs.
test "the right button takes hold of the ball, and puts the comb away" {
  uses_right = each(false, true)
  tab = open_page()
  point_at(tab, (0.3, -0.5))
  if uses_right { tab.right_click(css(".stage")) } else { drag(tab, [(0.3, -0.5)]) }
  next_frame()
  expect shows(tab, helpers.cream, (0.3, -0.34)) == not uses_right

  // Once it's let go, the pointer brings the comb back and doesn't turn the ball.
  point_at(tab, (0.3, -0.7))
  next_frame()
  expect shows(tab, helpers.cream, (0.3, -0.54)) and shows(tab, whorl_color, first_whorl)
}

test "either key for a direction turns the ball that way, even after a tap of the other" {
  set_time_limit(2m)
  (arrow, letter, x, y) = each(
    ("right", "d", 1.0, 0.0),
    ("left", "a", -1.0, 0.0),
    ("up", "w", 0.0, 1.0),
    ("down", "s", 0.0, -1.0),
  )
  (held, tapped) = each((arrow, letter), (letter, arrow))
  tab = open_page()
  next_frame()
  tab.key_down(held)
  tab.press(tapped)
  wait(400ms)  // This turns it by 0.76 radians, whose sine is 0.69.
  tab.key_up(held)
  next_frame()
  expect shows(tab, whorl_color, (first_whorl.0 + 0.69 * x, 0.69 * y))
}
