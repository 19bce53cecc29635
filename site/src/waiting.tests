// What a shoot says while no camera is waiting.
import random
import sim { always }
import test_tabs { BrowserTab, css, wait }
import ./helpers { open_page, start_assignment, start_shoot, veteran }
import ./rules/assignments { Assignment }

with test_tabs

const tip = "Pick a camera"

// All that's where the cards would be.
fn line(tab: BrowserTab) -> Text { tab.texts(css(".cameras")).join("") }

test "after an early call, Press Day counts down to its next camera, except in a pause" {
  set_time_limit(3m)
  tab = start_shoot()
  wait(4500ms)
  tab.press("r")
  wait(3500ms)  // 9.5 seconds
  expect line(tab) == "Next camera in 4s"
  tab.press("p")
  wait(10s)
  expect line(tab) == "Next camera in 4s"
  tab.click("Resume")
  wait(4s)  // 13.5 seconds
  expect line(tab) == "2. Rolling Comb 1 cowlick in the patch 15s"

  expect test_tabs.becomes_true(90s, () => tab.has_text(css(".desk h2"), "12 of 12"))
  expect line(tab) == ""
}

test "after an early call, The Red Carpet counts down to its next scrum, in sight on a phone" {
  set_time_limit(3m)
  (width, height) = each((390, 664), (320, 568))
  tab = open_page(stored: veteran, is_touch: true)
  tab.resize(width, height)
  start_assignment(tab, :red_carpet)
  wait(3s)
  expect tab.has_text(css("main"), tip)
  tab.click("Ready!")
  wait(7500ms)
  expect line(tab) == "Next scrum in 30s" and not tab.has_text(css("main"), tip)
  box = tab.bounding_box(css(".cameras li"))
  expect tab.bounding_box(css("main")).y == 0.0 and box.y + box.height <= F64(height)

  wait(29s)  // 39.5 seconds
  expect line(tab) == "Next scrum in 1s"
  wait(1s)
  expect tab.count(css(".camera")) == 4 and not line(tab).contains("Next")
  expect tab.has_text(css("main"), tip)
}

// The second in which each of the twelve cameras arrives.
table arrivals(assignment: Assignment) -> [Int; 12] {
  :press_day       => [0, 13, 23, 32, 40, 47, 53, 59, 65, 81, 82, 83]
  :red_carpet      => [0, 0, 0, 40, 40, 40, 40, 80, 80, 80, 80, 80]
  :nowhere_to_hide => [0, 0, 0, 0, 0, 0, 40, 40, 40, 40, 40, 40]
}

test "whenever it's called, a shoot shows either a camera or how long until the next" {
  set_time_limit(5m)
  assignment = each(Assignment.all)
  var rng = random.new(Int(assignment))
  tab = open_page(stored: veteran)
  start_assignment(tab, assignment)
  wait(500ms)
  for second in 0..120 {
    if rng.below(3) == 0 { tab.press("r") }
    next = arrivals(assignment).get(tab.count(css(".thumbnails canvas"))) else break
    if next <= second {
      expect tab.count(css(".camera")) > 0 and not line(tab).contains("Next")
    } else {
      coming = if assignment == :press_day { "camera" } else { "scrum" }
      expect line(tab) == "Next {coming} in {next - second}s"
    }

    expect tab.has_text(css("main"), tip) == (next <= second)
    wait(1s)
  }
}

test "with no calls, the countdown to a camera doesn't show for even one frame" {
  set_time_limit(5m)
  assignment = each(Assignment.press_day, Assignment.red_carpet)
  tab = open_page(stored: veteran)
  always(
    () => not tab.has_text(css("main"), "Next "),
    () => {
      start_assignment(tab, assignment)
      wait(84s)
    },
  )
}
