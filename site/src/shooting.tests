import test_tabs { BrowserTab, css, wait }
import ./helpers {
  comb_middle_flat, cover_color, next_frame, open_page, point_at, shows, spoiled_color, start_shoot,
  tally,
}

with test_tabs

fn cards(tab: BrowserTab) -> List<Text> { tab.texts(css(".camera")) }

test "a shoot begins with a groomed coat, and its cameras count down and fire" {
  tab = start_shoot()
  expect tally(tab) == "2 whorls − 0 partings = 2 always"
  expect cards(tab) == ["1. Vanity Fur 1 cowlick in the patch 15s"]
  wait(13s)
  expect tab.texts(css(".countdown")) == ["2s", "14s"]
  wait(2s)
  expect cards(tab) == ["2. Rolling Comb 1 cowlick in the patch 12s"]
  expect tab.texts(css(".desk h2")) == ["★ 0 from 1 of 12 photos"]
  wait(4s)
  expect tally(tab) == "3 whorls − 1 parting = 2 always"
}

test "a card is marked as urgent for its last five seconds" {
  set_time_limit(2m)
  urgent = css(".camera.urgent b")
  tab = start_shoot()
  wait(9s)  // 10.5 seconds
  expect cards(tab).size == 1 and tab.texts(urgent).is_empty()
  wait(1s)  // 11.5 seconds
  expect tab.texts(urgent) == ["1. Vanity Fur"]
  wait(2s)  // 13.5 seconds
  expect cards(tab).size == 2 and tab.texts(urgent) == ["1. Vanity Fur"]
}

test "no frame counts for more than a quarter of a second" {
  set_time_limit(2m)
  tab = start_shoot()
  expect tab.texts(css(".countdown")) == ["15s"]
  tab.set_frame_rate(1)
  wait(20s)
  expect tab.texts(css(".countdown")) == ["10s"]
}

test "a patch that's combed flat earns the stars that its card promised" {
  tab = start_shoot()
  comb_middle_flat(tab)
  expect tab.texts(css(".camera .stars")) == ["★★★"]
  wait(15s)
  expect tab.texts(css(".desk h2")) == ["★ 3 from 1 of 12 photos"]
}

test "a camera's card, or N, brings its patch round to be combed" {
  uses_key = each(false, true)
  tab = start_shoot()
  wait(15s)
  if uses_key { tab.press("n") } else { tab.click(css(".camera")) }
  wait(1s)
  comb_middle_flat(tab)
  expect tab.texts(css(".camera .stars")) == ["★★★"]
}

test "a pause stops the countdown, and an abandoned shoot leaves nothing behind" {
  tab = start_shoot()
  tab.press("p")
  wait(30s)
  tab.click("Resume")
  expect tab.texts(css(".countdown")) == ["15s"]
  wait(17s)
  tab.click("Pause")
  tab.click("Abandon this shoot")
  tab.click("Start the shoot")
  wait(1500ms)
  expect tab.texts(css(".desk h2")) == ["★ 0 from 0 of 12 photos"]
  expect tally(tab) == "2 whorls − 0 partings = 2 always"
}

test "P does nothing when there's no shoot" {
  tab = open_page()
  tab.press("p")
  expect not tab.is_visible("Resume")
}

test "a pause in the middle of a stroke lifts the comb, which then works again" {
  tab = start_shoot()
  point_at(tab, (-0.7, 0.0))
  tab.pointer_down()
  tab.press("p")
  tab.pointer_up()
  tab.click("Resume")
  next_frame()
  before = helpers.colors_near(tab, "#fur", (0.0, 0.0))
  point_at(tab, (0.0, 0.6))
  point_at(tab, (0.0, -0.6))
  next_frame()
  expect helpers.colors_near(tab, "#fur", (0.0, 0.0)) == before
  comb_middle_flat(tab)
  expect tab.texts(css(".camera .stars")) == ["★★★"]
}

test "the ring is drawn at the rim of the patch, in the color of its verdict" {
  tab = start_shoot()
  rim = [(0.352, 0.0), (-0.352, 0.0), (0.0, -0.352)]
  expect rim.all(spot => shows(tab, spoiled_color, spot))
  expect not shows(tab, spoiled_color, (0.45, 0.0))
  comb_middle_flat(tab)
  point_at(tab, (1.3, 1.3))
  next_frame()
  expect rim.all(spot => shows(tab, cover_color, spot))
}

// The camera's beam may have paled the ring.
fn is_on_ring(tab: BrowserTab, spot: helpers.Spot) -> Bool {
  helpers.colors_near(tab, "#props", spot).any(c => c.a == 255 and c.r == 255 and c.g < c.b < 200)
}

// The patch's radius is 0.36. After a turn of t its near rim is at sin(t − 0.36), and it crosses
// the ball's edge where x is cos(0.36) / sin(t).
test "the ring keeps to the rim as its patch goes over the edge of the ball" {
  tab = start_shoot()
  helpers.drag(tab, [(-1.3, 0.0), (-0.5, 0.0)])  // 1.2 radians
  expect [(0.745, 0.0), (1.0, 0.0), (0.872, -0.352)].all(spot => is_on_ring(tab, spot))
  expect not [(0.67, 0.0), (0.87, -0.1), (0.872, -0.43)].any(spot => is_on_ring(tab, spot))

  helpers.drag(tab, [(-1.3, 0.0), (-1.1, 0.0)])  // 1.5 radians
  expect [(0.909, 0.0), (0.98, -0.2), (0.938, -0.346)].all(spot => is_on_ring(tab, spot))
  expect not [(0.84, 0.0), (0.9, -0.43)].any(spot => is_on_ring(tab, spot))

  helpers.drag(tab, [(-1.3, 0.0), (-1.04, 0.0)])  // 1.89 radians
  expect [(1.0, 0.0), (0.99, -0.14)].all(spot => is_on_ring(tab, spot))
  expect not [(0.96, 0.28), (0.96, -0.28)].any(spot => is_on_ring(tab, spot))

  helpers.drag(tab, [(-1.3, 0.0), (-1.2, 0.0)])  // 2.04 radians
  expect not is_on_ring(tab, (1.0, 0.0))
}

test "a camera stands in line with its patch, and a click on it brings that back" {
  tab = start_shoot()
  expect not shows(tab, helpers.ink, (1.33, 0.0))
  helpers.drag(tab, [(-1.3, 0.0), (0.0, 0.0)])
  expect shows(tab, helpers.ink, (1.33, 0.0)) and not shows(tab, spoiled_color, (0.352, 0.0))
  helpers.drag(tab, [(1.33, 0.0)])
  wait(1s)
  expect shows(tab, spoiled_color, (0.352, 0.0))
}

test "the help stops the countdown too, and lets go of a key that was held" {
  tab = start_shoot()
  tab.key_down("right")
  tab.click("Help")
  tab.key_up("right")
  expect tab.is_visible("Why always two?")
  wait(30s)
  before = helpers.colors_near(tab, "#fur", (0.0, 0.0))
  tab.press("escape")
  wait(1s)
  expect tab.texts(css(".countdown")) == ["14s"]
  expect helpers.colors_near(tab, "#fur", (0.0, 0.0)) == before
}

test "a window that loses the focus pauses the shoot, until it's resumed" {
  tab = start_shoot()
  tab.hide()
  tab.show()
  wait(30s)
  tab.click("Resume")
  expect tab.texts(css(".countdown")) == ["15s"]
  wait(2s)
  expect tab.texts(css(".countdown")) == ["13s"]
}

test "a window that loses the focus leaves the help open" {
  tab = start_shoot()
  tab.click("Help")
  tab.hide()
  tab.show()
  expect tab.is_visible("Why always two?") and not tab.is_visible("Resume")
}
