// Strokes at the ball's edge. Locks are painted beyond their roots, so these can only compare the
// fur from a little way behind it.
import test_tabs { BrowserTab, TestColor, css, wait }
import ./helpers {
  Spot, comb_middle_flat, drag, first_whorl, fur_sample, next_frame, open_page, pixels_of, point_at,
  spots_on_ball, start_shoot, tally,
}

with test_tabs

// Rolls the front of the ball to the right by this many radians.
fn turn_right(tab: BrowserTab, angle: F64) {
  drag(tab, [(-angle / 3.0, -1.2), (angle / 3.0, -1.2)])
}

fn fur_right_of(tab: BrowserTab, x: F64) -> List<TestColor> {
  spots_on_ball()
    .filter(spot => spot.0 > x)
    .flat_map(spot => helpers.colors_near(tab, "#fur", spot))
}

type Device = mouse | finger | keys

fn comb_right_edge(tab: BrowserTab, device: Device) {
  path: List<Spot> = [
    (0.0, 0.0), (1.1, 0.0), (0.998, 0.0), (0.977, 0.2), (0.998, 0.0), (0.977, -0.2), (0.998, 0.0),
  ]
  match device {
    :mouse => drag(tab, path)
    :finger => {
      pixels = path.map(spot => pixels_of(tab, spot))
      tab.finger_down(css(".stage"), pixels[0].0, pixels[0].1)
      for (x, y) in pixels[1..] { tab.finger_move(css(".stage"), x, y) }
      tab.finger_up()
    }
    :keys => {
      point_at(tab, (0.998, 0.0))
      tab.pointer_down()
      for key in ["up", "down"] {
        tab.key_down(key)
        wait(1s)
        tab.key_up(key)
      }

      tab.pointer_up()
    }
  }
}

test "a patch that's just out of sight stays as it was, when the near side is combed to the edge" {
  set_time_limit(3m)
  device = each(Device.all)
  tab = start_shoot()
  comb_middle_flat(tab)
  (card, patch, whole) = (tab.texts(css(".forecast")), fur_right_of(tab, -0.2), fur_sample(tab))
  expect card[0].starts_with("★★★")

  // This is a quarter turn, the patch's radius of 0.36, and 0.1 more.
  turn_right(tab, 2.03)
  comb_right_edge(tab, device)
  expect tab.texts(css(".forecast")) == card
  turn_right(tab, -2.03)
  expect fur_right_of(tab, -0.2) == patch and fur_sample(tab) != whole
}

test "a whorl that's dragged out onto the backdrop leaves the far side as it was" {
  set_time_limit(2m)
  tab = open_page()
  turn_right(tab, -1.57)
  (behind, whole) = (fur_right_of(tab, 0.25), fur_sample(tab))
  turn_right(tab, 1.57)
  drag(tab, [first_whorl, (0.998, 0.0), (1.3, 0.0)])
  expect tally(tab) == "3 whorls − 1 parting = 2 always"
  turn_right(tab, -1.57)
  expect fur_right_of(tab, 0.25) == behind and fur_sample(tab) != whole
}
