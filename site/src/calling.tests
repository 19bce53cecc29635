// Calling for a photo, with "Ready!" or R.
import test_tabs { BrowserTab, css, wait }
import ./helpers {
  colors_near, comb_middle_flat, cover_color, film_of, fur_sample, latest_button, next_frame,
  open_page, point_at, shows, spoiled_color, start_assignment, start_shoot, tally, veteran,
  whorl_color,
}
import ./player { KnownLuck, Player }
import ./state/luck { Luck }

with test_tabs, Luck = KnownLuck {}

fn running_score(tab: BrowserTab) -> Text { tab.texts(css(".desk h2")).join("") }

fn countdowns(tab: BrowserTab) -> List<Text> { tab.texts(css(".countdown")) }

fn taken(tab: BrowserTab) -> Int { tab.count(css(".thumbnails canvas")) }

// Press Day, left alone until this time.
fn press_day_at(time: Duration) -> BrowserTab {
  tab = start_shoot()
  wait(time - 1500ms)
  tab
}

test "Ready! takes the photo at once, and the next camera keeps its time" {
  set_time_limit(2m)
  tab = start_shoot()
  comb_middle_flat(tab)
  wait(3300ms)  // 6 seconds
  expect shows(tab, cover_color, (0.352, 0.0))
  tab.click("Ready!")
  expect running_score(tab) == "★ 3 from 1 of 12 photos" and tab.count(css(".camera")) == 0
  expect tab.texts(css(".thumbnails .stars")) == ["★★★"]

  wait(3s)  // 9 seconds
  expect not shows(tab, cover_color, (0.352, 0.0)) and tab.is_disabled("Ready!")
  tab.press("r")
  wait(3500ms)
  expect tab.count(css(".camera")) == 0
  wait(1s)  // 13.5 seconds
  expect countdowns(tab) == ["15s"] and tab.is_enabled("Ready!")
  wait(14s)
  expect taken(tab) == 1
  wait(1s)  // 28.5 seconds
  expect running_score(tab) == "★ 3 from 2 of 12 photos"
}

test "R fires the top camera whichever is faced, and leaves the ball and its fur as they were" {
  set_time_limit(3m)
  tab = press_day_at(13400ms)
  tab.click(css(".cameras li:nth-child(2) .camera"))
  wait(1s)
  expect tab.texts(css(".forecast"))[0] == "1 cowlick in the patch"
  fur = fur_sample(tab)
  tab.press("r")
  expect tab.texts(css(".camera b")) == ["2. Rolling Comb"]
  wait(1s)  // 15.4 seconds
  expect fur_sample(tab) == fur and shows(tab, spoiled_color, (0.371, 0.0))
  wait(12s)
  expect taken(tab) == 1
  wait(1s)  // 28.4 seconds
  expect taken(tab) == 2
  wait(74s)
  expect tab.texts(css(".contact-sheet li"))[0] == "Vanity Fur ☆☆☆ Disaster 1 cowlick in the patch"
}

// The fur has its own canvas, and nothing but a flash is painted over these spots.
fn has_glare(tab: BrowserTab) -> Bool {
  colors =
    [(-0.6, -0.2), (0.6, -0.2), (0.0, -0.6)].flat_map(spot => colors_near(tab, "#props", spot))
  is_clear = colors.all(color => color.a == 0)
  expect is_clear
    or colors.all(color => min(color.r, min(color.g, color.b)) > 250 and color.a > 100)
  not is_clear
}

test "a photo puts a white glare over the ball, unless the browser asks for reduced motion" {
  set_time_limit(2m)
  is_reduced = each(false, true)
  tab = open_page()
  tab.set_reduced_motion(is_reduced)
  tab.set_frame_rate(20)
  tab.click("Start the shoot")
  wait(3s)
  expect not has_glare(tab)
  tab.press("r")
  wait(100ms)
  expect has_glare(tab) == not is_reduced and taken(tab) == 1
}

test "a double click fires one camera, and the keys still work afterward" {
  set_time_limit(2m)
  tab = press_day_at(14s)
  tab.double_click("Ready!")
  expect taken(tab) == 1 and tab.is_disabled("Ready!")
  tab.press("p")
  tab.click("Resume")
  wait(2s)
  expect taken(tab) == 1
  tab.press("r")
  expect taken(tab) == 2
}

// Taps a point of the window, whatever is there.
fn tap_at(tab: BrowserTab, x: F64, y: F64) {
  target = css(if tab.count(css("dialog")) == 1 { "dialog" } else { "main" })
  box = tab.bounding_box(target)
  tab.finger_down(target, x - box.x, y - box.y)
  tab.finger_up()
}

test "a double tap on Start the shoot takes no photo" {
  set_time_limit(2m)
  gap = each(300ms, 600ms)
  tab = open_page(stored: veteran, is_touch: true)
  tab.resize(390, 664)
  tab.set_frame_rate(20)
  tab.click(css(".assignment.red_carpet"))
  tab.scroll_by(css(".tally"), 0.0, -2000.0)
  tab.scroll_by(css("h1"), 0.0, 180.0)
  tap_at(tab, 250.0, 473.0)
  wait(gap)
  tap_at(tab, 250.0, 473.0)
  wait(2s)
  expect running_score(tab) == "★ 0 from 0 of 12 photos" and tab.count(css(".camera")) == 3
}

test "a double tap on a winning sheet's Next takes no photo" {
  set_time_limit(2m)
  gap = each(450ms, 600ms)
  tab = open_page(stored: veteran, is_touch: true)
  tab.resize(375, 629)
  tab.set_frame_rate(20)
  tab.store(:local, "contact-sheet", film_of(:press_day, "333330000000"))
  tab.click(latest_button)
  tab.scroll_by(css(".score"), 0.0, 5000.0)
  next = tab.bounding_box("Next: The Red Carpet")
  for _ in 0..2 {
    tap_at(tab, next.x + next.width / 2.0, next.y + next.height / 2.0)
    wait(gap)
  }

  wait(2s)
  expect running_score(tab) == "★ 0 from 0 of 12 photos" and tab.count(css(".camera")) == 3
}

test "a press in a shoot's first second does nothing, then or later" {
  set_time_limit(2m)
  calls_again = each(true, false)
  tab = open_page()
  tab.store(:local, "contact-sheet", film_of(:press_day, "000000000000"))
  tab.click(latest_button)
  tab.click("Shoot again")
  wait(500ms)
  expect tab.is_disabled("Ready!") and tab.count(css(".camera")) == 1
  tab.press("r")
  wait(1s)
  expect taken(tab) == 0 and tab.is_enabled("Ready!")
  if calls_again {
    tab.press("r")
  } else {
    wait(14s)  // 15.5 seconds
    expect taken(tab) == 0
    wait(1s)
  }

  expect taken(tab) == 1
}

test "a key that's held counts as one press" {
  set_time_limit(2m)
  key = each("r", "enter")
  tab = press_day_at(14s)
  tab.focus("Ready!")
  tab.key_down(key)
  for _ in 0..10 {
    next_frame()
    tab.key_repeat(key)
  }

  tab.key_up(key)
  expect taken(tab) == 1 and tab.is_enabled("Ready!")
}

test "a press within a second of a camera's own photo does nothing, then or later" {
  set_time_limit(2m)
  tab = press_day_at(16500ms)
  expect taken(tab) == 1 and tab.is_disabled("Ready!")
  tab.press("r")
  wait(300ms)
  expect tab.is_disabled("Ready!")
  wait(600ms)
  expect tab.is_enabled("Ready!")
  wait(600ms)  // 18 seconds
  expect taken(tab) == 1
  tab.press("r")
  expect taken(tab) == 2
}

test "a click that begins while the button is disabled does nothing, even if it ends later" {
  set_time_limit(2m)
  tab = press_day_at(16500ms)
  (header, button) = (tab.bounding_box(css(".desk > header")), tab.bounding_box("Ready!"))
  tab.point_at(css(".desk > header"), button.x - header.x + 10.0, button.y - header.y + 10.0)
  tab.pointer_down()
  wait(1s)
  tab.pointer_up()
  expect taken(tab) == 1
  tab.pointer_down()
  tab.pointer_up()
  expect taken(tab) == 2
}

test "a tap that begins while the button is disabled does nothing, even if it ends later" {
  set_time_limit(2m)
  (time, photos) = each((800ms, 0), (16800ms, 1))
  uses_key = each(false, true)
  tab = open_page()
  tab.click("Start the shoot")
  wait(time)
  expect tab.is_disabled("Ready!")
  (header, button) = (tab.bounding_box(css(".desk > header")), tab.bounding_box("Ready!"))
  tab.finger_down(css(".desk > header"), button.x - header.x + 10.0, button.y - header.y + 10.0)
  wait(450ms)
  tab.finger_up()
  expect taken(tab) == photos and tab.is_enabled("Ready!")
  wait(1s)
  if uses_key { tab.press_in("Ready!", "enter") } else { tab.tap("Ready!") }
  expect taken(tab) == photos + 1
}

test "R takes no photo behind a dialog, or on going back to the shoot" {
  set_time_limit(2m)
  (opener, closer) = each(("Pause", "Resume"), ("Help", "Got it"))
  tab = start_shoot()
  tab.click(opener)
  tab.press("r")
  tab.key_down("r")
  tab.click(closer)
  tab.key_repeat("r")
  tab.key_up("r")
  wait(2s)
  expect taken(tab) == 0 and tab.is_enabled("Ready!")
}

test "the help explains the button and its key" {
  tab = open_page()
  tab.click("Help")
  expect tab.has_text(css(".help"), "Ready! fires the top camera at once")
  expect tab.has_text(css(".help dl"), "Call for the photo")
  expect tab.texts(css(".help kbd")).has("R")
}

test "R does nothing in the dressing room, or to the shoot that follows" {
  set_time_limit(2m)
  tab = open_page()
  before = (tab.screen(), fur_sample(tab))
  tab.press("r")
  next_frame()
  expect (tab.screen(), fur_sample(tab)) == before and not tab.is_visible("Ready!")
  tab.click("Start the shoot")
  wait(2s)
  expect taken(tab) == 0 and tab.is_visible("Ready!")
}

test "the last three cameras can be called in turn, and the sheet is kept from the third" {
  set_time_limit(3m)
  reloads = each(false, true)
  tab = press_day_at(83s)
  for count in [10, 11, 12] {
    wait(2s)
    tab.press("r")
    expect taken(tab) == count
  }

  expect tab.count(css(".contact-sheet")) == 0
  if reloads {
    tab.reload()
    tab.click(latest_button)
  } else {
    wait(1400ms)
  }

  expect tab.texts(css(".contact-sheet li b"))[8..]
    == ["National Geodesic", "Fluffington Post", "Sphere of the Year", "Ball Street Journal"]
  expect tab.stored(:local, "album/press_day") is not none
}

test "R in the middle of a drag photographs the coat as it is, and the drag goes on" {
  set_time_limit(2m)
  (is_out, stars) = each((false, "☆☆☆"), (true, "★☆☆"))
  player = Player(open_page(), :press_day)
  tab = player.tab
  whorl = player.coat.cowlicks_in(player.shoot.cameras[0].patch)[0]
  seen = player.viewpoint.see(whorl.place())
  point_at(tab, (seen.x, seen.y))
  tab.pointer_down()
  point_at(tab, (0.0, if is_out { -0.5 } else { -0.2 }))
  card = tab.texts(css(".camera .stars")).first() else "☆☆☆"
  tab.press("r")
  point_at(tab, (0.5, -0.5))
  tab.pointer_up()
  point_at(tab, (1.3, 1.3))
  wait(1s)
  expect card == stars and tab.texts(css(".thumbnails .stars")) == [card]
  expect shows(tab, whorl_color, (0.5, -0.5))
}

test "R doesn't lift a comb that the keyboard is holding" {
  set_time_limit(2m)
  is_combing = each(false, true)
  tab = start_shoot()
  before = fur_sample(tab)
  if is_combing { tab.key_down("c") }
  tab.press("r")
  next_frame()
  expect taken(tab) == 1 and fur_sample(tab) == before
  helpers.turn_by_wheel(tab, 0.6)
  if is_combing { tab.key_up("c") }
  helpers.turn_by_wheel(tab, -0.6)
  expect (fur_sample(tab) != before) == is_combing
}

test "Ready! fires a whole scrum, and the gusts and the next scrum keep their times" {
  set_time_limit(3m)
  tab = open_page(stored: veteran)
  start_assignment(tab, :nowhere_to_hide)
  wait(5500ms)
  passes = tab.texts(css(".camera .stars"))
  tab.click("Ready!")
  stars = tab.texts(css(".thumbnails .stars"))
  expect stars.size == 6 and stars.filter(row => row != "☆☆☆") == passes and passes.size < 6

  wait(34s)  // 39.5 seconds
  expect tab.count(css(".camera")) == 0 and tab.is_disabled("Ready!")
  expect tally(tab) == "5 whorls − 3 partings = 2 always"
  wait(1s)
  expect countdowns(tab) == ["40s", "40s", "40s", "40s", "40s", "40s"]
  tab.press("r")
  wait(1400ms)
  expect tab.count(css(".contact-sheet li")) == 12
}
