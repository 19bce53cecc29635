// The mouse, fingers and the keyboard share one comb.
import test_tabs { BrowserTab, css, wait }
import ./helpers {
  Spot, cream, drag, first_parting, first_whorl, fur_sample, next_frame, open_page, pixels_of,
  point_at, shows, tally,
}

with test_tabs

const canceled = "2 whorls − 0 partings = 2 always"

test "a mouse that slips off the stage doesn't end the keyboard's stroke" {
  tab = open_page()
  point_at(tab, (1.4, 1.4))
  tab.key_down("c")
  tab.hover("Help")
  tab.key_down("right")
  wait(1s)
  expect tally(tab) == canceled
}

type Device = mouse | finger | keyboard

fn catch_first_whorl(tab: BrowserTab, device: Device) {
  (x, y) = pixels_of(tab, first_whorl)
  match device {
    :mouse => {
      point_at(tab, first_whorl)
      tab.pointer_down()
    }
    :finger => tab.finger_down(css(".stage"), x, y)
    :keyboard => tab.key_down("c")
  }
}

// Each way that a device can let go.
table Ending      | device: Device {
  mouse_up        | :mouse
  mouse_gone      | :mouse
  finger_up       | :finger
  finger_canceled | :finger
  key_up          | :keyboard
}

fn let_go(tab: BrowserTab, ending: Ending) {
  match ending {
    :mouse_up => tab.pointer_up()
    :mouse_gone => {
      tab.pointer_up()
      tab.hover("Help")
    }
    :finger_up => tab.finger_up()
    :finger_canceled => tab.cancel_touch()
    :key_up => tab.key_up("c")
  }
}

// Rolls the first parting under the middle of the stage, to see whether the whorl is held there.
fn is_whorl_held(tab: BrowserTab) -> Bool {
  tab.key_down("right")
  wait(1s)
  tally(tab) == canceled
}

test "a stroke belongs to the device that pressed last, and ends just when that lets go" {
  set_time_limit(3m)
  ending = each(Ending.all)
  is_taken_over = each(false, true)
  tab = open_page()
  catch_first_whorl(tab, ending.device)

  // A pointer can't take over from another, since two together turn the ball.
  if is_taken_over {
    catch_first_whorl(tab, if ending.device == :keyboard { :mouse } else { :keyboard })
  }

  let_go(tab, ending)
  expect is_whorl_held(tab) == is_taken_over
}

test "neither a mouse that leaves the stage nor Ctrl+C ends a finger's stroke" {
  uses_mouse = each(false, true)
  tab = open_page()
  point_at(tab, (1.4, 1.4))
  catch_first_whorl(tab, :finger)
  if uses_mouse { tab.hover("Help") } else { tab.press("ctrl+c") }
  expect is_whorl_held(tab)
}

test "a mouse that takes the comb from the keyboard can move it" {
  tab = open_page()
  tab.key_down("c")
  drag(tab, [first_whorl, first_parting])
  expect tally(tab) == canceled
}

type Parking = off_stage | backdrop | ball

test "an arrow brings up the comb in the middle, unless the mouse has it on the ball" {
  parking = each(Parking.all)
  tab = open_page()
  point_at(tab, if parking == :ball { (0.3, -0.5) } else { (1.4, 1.4) })
  if parking == :off_stage { tab.hover("Help") }
  tab.press("up")
  next_frame()
  expect is_comb_at(tab, (0.0, 0.0)) == (parking != :ball)
  expect is_comb_at(tab, (0.3, -0.5)) == (parking == :ball)
}

test "an arrow doesn't pull a stroke that has run off the ball back across it" {
  tab = open_page()
  point_at(tab, (0.9, 0.0))
  tab.pointer_down()
  point_at(tab, (1.3, 0.0))
  next_frame()
  before = fur_sample(tab)
  tab.press("up")
  next_frame()
  expect fur_sample(tab) == before
}

// The comb's back is 0.175 from the middle of its ring, on one side or another.
fn is_comb_at(tab: BrowserTab, spot: Spot) -> Bool {
  [0.0, 1.0, 2.0, 3.0, 4.0, 5.0].any(angle => {
    shows(tab, cream, (spot.0 + 0.175 * angle.cos(), spot.1 + 0.175 * angle.sin()))
  })
}
