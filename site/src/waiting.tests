// What a shoot says while no camera is waiting.
import test_tabs { BrowserTab, css, wait }
import ./helpers { open_veteran, start_assignment, start_shoot }

with test_tabs

const tip = "Pick a camera"

// All that's where the cards would be.
fn line(tab: BrowserTab) -> Text { tab.texts(css(".cameras")).join("") }

test "after an early call, Press Day counts down to its next camera, except in a pause" {
  set_time_limit(3m)
  tab = start_shoot()
  wait(4500ms)
  tab.press("r")
  wait(3500ms)  // 9.5 seconds
  expect line(tab) == "Next camera in 4s"
  tab.press("p")
  wait(10s)
  expect line(tab) == "Next camera in 4s"
  tab.click("Resume")
  wait(4s)  // 13.5 seconds
  expect line(tab) == "2. Rolling Comb 1 cowlick in the patch 15s"

  expect test_tabs.becomes_true(90s, () => tab.has_text(css(".desk h2"), "12 of 12"))
  expect line(tab) == ""
}

test "after an early call, The Red Carpet counts down to its next scrum, in sight on a phone" {
  set_time_limit(3m)
  (width, height) = each((390, 664), (320, 568))
  tab = open_veteran(is_touch: true)
  tab.resize(width, height)
  start_assignment(tab, :red_carpet)
  wait(3s)
  expect tab.has_text(css("main"), tip)
  tab.click("Ready!")
  wait(7500ms)
  expect line(tab) == "Next scrum in 30s" and not tab.has_text(css("main"), tip)
  box = tab.bounding_box(css(".cameras li"))
  expect tab.bounding_box(css("main")).y == 0.0 and box.y + box.height <= F64(height)

  wait(29s)  // 39.5 seconds
  expect line(tab) == "Next scrum in 1s"
  wait(1s)
  expect tab.count(css(".camera")) == 4 and not line(tab).contains("Next")
  expect tab.has_text(css("main"), tip)
}
