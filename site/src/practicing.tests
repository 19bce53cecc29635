import test_tabs { BrowserTab, css, wait }
import ./helpers {
  crown, drag, first_parting, first_whorl, next_frame, open_page, point_at, start_shoot, tally,
}

with test_tabs

fn done(tab: BrowserTab) -> List<Text> { tab.texts(css(".lessons .done b")) }

test "a gust adds a whorl and a parting" {
  tab = open_page()
  next_frame()
  expect done(tab).is_empty()
  tab.click("Blow a gust")
  wait(2s)
  expect tally(tab) == "4 whorls − 2 partings = 2 always"
  expect done(tab) == ["Make a mess"]
}

test "G blows a gust in the dressing room, but not during a shoot" {
  tab = start_shoot()
  tab.press("g")
  wait(2s)
  expect tally(tab) == "2 whorls − 0 partings = 2 always"
  tab.press("p")
  tab.click("Abandon this shoot")
  tab.press("g")
  wait(2s)
  expect tally(tab) == "3 whorls − 1 parting = 2 always"
}

test "smoothing counts only once the comb has moved" {
  tab = open_page()
  point_at(tab, (0.3, -0.3))
  tab.pointer_down()
  next_frame()
  expect done(tab).is_empty()
  point_at(tab, (0.3, -0.7))
  next_frame()
  expect done(tab) == ["Smooth the fur"]
}

test "bringing the last two together reveals the theorem" {
  tab = open_page()
  drag(tab, [first_whorl, first_parting])
  drag(tab, [crown, (0.0, 0.0)])
  expect done(tab) == ["Cancel a pair"] and tab.count(css(".discovery")) == 0

  // The other whorl is 2.07 radians away, so a turn of half that shows one on either side.
  drag(tab, [(-1.3, -1.2), (-0.671, -0.917)])
  drag(tab, [(0.784, 0.353), (-0.784, -0.353)])
  expect tally(tab) == "2 whorls − 0 partings = 2 always"
  expect done(tab) == ["Cancel a pair", "Look round the back", "Try to lose the last two"]
  expect tab.has_text(css(".discovery"), "hairy ball theorem")
}

test "nothing that a shoot does by itself ticks off a lesson, even once it's been left" {
  set_time_limit(2m)

  // It's left before its first gust, during that or after it, with the ball perhaps still swinging.
  watched = each(0s, 17s, 20s)
  tab = start_shoot()
  wait(watched)
  tab.press("n")
  tab.press("p")
  tab.click("Abandon this shoot")
  wait(2s)
  expect done(tab).is_empty()

  helpers.turn_by_wheel(tab, 0.9)
  expect done(tab).is_empty()
  helpers.turn_by_wheel(tab, 0.2)
  expect done(tab) == ["Look round the back"]
}
