import test_tabs { css, wait }
import ./helpers {
  drag, leave_last_two, left_whorl, next_frame, open_page, point_at, right_whorl, start_shoot,
  tally, ticked_lessons, turn_to_last_two,
}

with test_tabs

test "a gust adds a whorl and a parting" {
  tab = open_page()
  next_frame()
  expect ticked_lessons(tab).is_empty()
  tab.click("Blow a gust")
  wait(2s)
  expect tally(tab) == "4 whorls − 2 partings = 2 always"
  expect ticked_lessons(tab) == ["Make a mess"]
}

test "only three gusts blow at once, and another can when they're over" {
  set_time_limit(2m)
  tab = open_page()
  for _ in 0..6 { tab.press("g") }
  wait(2s)
  expect tally(tab) == "6 whorls − 4 partings = 2 always"
  tab.press("g")
  wait(2s)
  expect tally(tab) == "7 whorls − 5 partings = 2 always"
}

test "G blows a gust in the dressing room, but not during a shoot" {
  tab = start_shoot()
  tab.press("g")
  wait(2s)
  expect tally(tab) == "2 whorls − 0 partings = 2 always"
  tab.press("p")
  tab.click("Abandon this shoot")
  tab.press("g")
  wait(2s)
  expect tally(tab) == "3 whorls − 1 parting = 2 always"
}

test "smoothing counts only once the comb has moved" {
  tab = open_page()
  point_at(tab, (0.3, -0.3))
  tab.pointer_down()
  next_frame()
  expect ticked_lessons(tab).is_empty()
  point_at(tab, (0.3, -0.7))
  next_frame()
  expect ticked_lessons(tab) == ["Smooth the fur"]
}

test "bringing the last two together reveals the theorem" {
  tab = open_page()
  leave_last_two(tab)
  expect ticked_lessons(tab) == ["Cancel a pair"] and tab.count(css(".discovery")) == 0

  turn_to_last_two(tab)
  drag(tab, [right_whorl, left_whorl])
  expect tally(tab) == "2 whorls − 0 partings = 2 always"
  expect ticked_lessons(tab) == ["Cancel a pair", "Look round the back", "Try to lose the last two"]
  expect tab.has_text(css(".discovery"), "hairy ball theorem")
}

test "nothing that a shoot does by itself ticks off a lesson, even once it's been left" {
  set_time_limit(2m)

  // It's left before its first gust, during that or after it, with the ball perhaps still swinging.
  watched = each(0s, 17s, 20s)
  tab = start_shoot()
  wait(watched)
  tab.press("n")
  tab.press("p")
  tab.click("Abandon this shoot")
  wait(2s)
  expect ticked_lessons(tab).is_empty()

  helpers.turn_by_wheel(tab, 0.9)
  expect ticked_lessons(tab).is_empty()
  helpers.turn_by_wheel(tab, 0.2)
  expect ticked_lessons(tab) == ["Look round the back"]
}
