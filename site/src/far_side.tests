// Strokes at the ball's edge. Locks are painted beyond their roots, so these can only compare the
// fur from a little way behind it.
import test_tabs { BrowserTab, TestColor, css, wait }
import ./helpers {
  Spot, comb_middle_flat, drag, first_whorl, fur_sample, next_frame, open_page, pixels_of, point_at,
  spots_on_ball, start_shoot, tally, turn_by_wheel,
}

with test_tabs

// Rolls the front of the ball to the right by this many radians.
fn turn_right(tab: BrowserTab, angle: F64) {
  drag(tab, [(-angle / 3.0, -1.2), (angle / 3.0, -1.2)])
}

fn fur_right_of(tab: BrowserTab, x: F64) -> List<TestColor> {
  spots_on_ball()
    .filter(spot => spot.0 > x)
    .flat_map(spot => helpers.colors_near(tab, "#fur", spot))
}

type Device = mouse | finger | keys

fn comb_right_edge(tab: BrowserTab, device: Device) {
  path: List<Spot> = [
    (0.0, 0.0), (1.1, 0.0), (0.998, 0.0), (0.977, 0.2), (0.998, 0.0), (0.977, -0.2), (0.998, 0.0),
  ]
  match device {
    :mouse => drag(tab, path)
    :finger => {
      pixels = path.map(spot => pixels_of(tab, spot))
      tab.finger_down(css(".stage"), pixels[0].0, pixels[0].1)
      for (x, y) in pixels[1..] { tab.finger_move(css(".stage"), x, y) }
      tab.finger_up()
    }
    :keys => {
      point_at(tab, (0.998, 0.0))
      tab.pointer_down()
      for key in ["right", "left"] {
        tab.key_down(key)
        wait(400ms)
        tab.key_up(key)
      }

      tab.pointer_up()
    }
  }
}

test "a patch that's just out of sight stays as it was, when the near side is combed to the edge" {
  set_time_limit(3m)
  device = each(Device.all)
  tab = start_shoot()
  comb_middle_flat(tab)
  (card, patch, whole) = (tab.texts(css(".forecast")), fur_right_of(tab, -0.2), fur_sample(tab))
  expect card[0].starts_with("★★★")

  // This is a quarter turn, the patch's radius of 0.36, and 0.1 more.
  turn_right(tab, 2.03)
  comb_right_edge(tab, device)
  expect tab.texts(css(".forecast")) == card
  turn_right(tab, -2.03)
  expect fur_right_of(tab, -0.2) == patch and fur_sample(tab) != whole
}

test "a whorl that's dragged out onto the backdrop leaves the far side as it was" {
  set_time_limit(2m)
  tab = open_page()
  turn_right(tab, -1.57)
  (behind, whole) = (fur_right_of(tab, 0.25), fur_sample(tab))
  turn_right(tab, 1.57)
  drag(tab, [first_whorl, (0.998, 0.0), (1.3, 0.0)])
  expect tally(tab) == "3 whorls − 1 parting = 2 always"
  turn_right(tab, -1.57)
  expect fur_right_of(tab, 0.25) == behind and fur_sample(tab) != whole
}

test "a cowlick is highlighted just when a stroke would catch it, which isn't by the edge" {
  set_time_limit(2m)
  (angle, is_caught) = each((1.2, true), (1.45, false))
  tab = open_page()
  turn_right(tab, angle + 0.02)
  whorl = (angle.sin(), 0.0)
  point_at(tab, whorl)
  next_frame()

  // The comb's ring is white too, but fainter.
  beside_badge = helpers.colors_near(tab, "#props", (whorl.0 + 0.05, 0.0))
  expect beside_badge.any(color => color.g == 255 and color.b == 255 and color.a > 150) == is_caught
  drag(tab, [whorl, (0.7, -0.5)])
  point_at(tab, (-0.5, -0.5))
  next_frame()
  expect helpers.shows(tab, helpers.whorl_color, (0.7, -0.5)) == is_caught
}

test "fur that comes round from the back is combed as it passes under C" {
  set_time_limit(2m)
  tab = open_page()
  turn_by_wheel(tab, 2.6)
  before = fur_sample(tab)
  turn_by_wheel(tab, -2.6)
  turn_by_wheel(tab, 0.3)
  tab.key_down("c")
  turn_by_wheel(tab, 3.14)
  tab.key_up("c")
  for angle in [-3.14, -0.3, 2.6] { turn_by_wheel(tab, angle) }
  after = fur_sample(tab)
  for i, (x, y) in spots_on_ball() {
    if x.abs() < 0.1 and y.abs() < 0.7 { expect after[i] != before[i] }
    if x.abs() > 0.55 { expect after[i] == before[i] }
  }
}
