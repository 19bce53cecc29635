import test_tabs { BrowserTab, css }
import ./helpers {
  Spot, colors_near, crown, drag, first_parting, first_whorl, next_frame, open_page, parting_color,
  point_at, shows, tally, whorl_color,
}

with test_tabs

test "the page opens on a ginger ball, with a badge on each cowlick that shows" {
  tab = open_page()
  expect colors_near(tab, "#fur", (0.0, -0.4)).all(fur => fur.r > fur.g and fur.a == 255)
  expect tally(tab) == "3 whorls − 1 parting = 2 always"
  expect shows(tab, whorl_color, first_whorl) and shows(tab, whorl_color, crown)
  expect shows(tab, parting_color, first_parting)
  expect not shows(tab, whorl_color, (-crown.0, -crown.1))
}

test "a whorl that's dragged onto a parting cancels it" {
  tab = open_page()
  drag(tab, [first_whorl, first_parting])
  expect tally(tab) == "2 whorls − 0 partings = 2 always"
  expect not shows(tab, whorl_color, first_whorl) and not shows(tab, parting_color, first_parting)
}

test "a dragged whorl stays where it's let go" {
  tab = open_page()
  drag(tab, [first_whorl, (0.2, -0.5)])
  point_at(tab, (-0.5, -0.5))
  next_frame()
  expect shows(tab, whorl_color, (0.2, -0.5)) and not shows(tab, whorl_color, first_whorl)
}

test "a stroke repaints the fur on its path and no other, even if it leaves the ball and returns" {
  tab = open_page()
  spots = [(-0.7, -0.5), (0.7, -0.5), (0.0, -0.6), (0.0, 0.5)]
  before = spots.map(spot => colors_near(tab, "#fur", spot))
  drag(tab, [(-0.6, -0.5), (-1.3, -0.5), (-1.3, -1.3), (1.3, -1.3), (1.3, -0.5), (0.6, -0.5)])
  are_same = List.filled_by(4, i => colors_near(tab, "#fur", spots[i]) == before[i])
  expect are_same == [false, false, true, true]
}

test "the eyes follow the comb" {
  tab = open_page()
  for side in [-1.0, 1.0] {
    point_at(tab, (1.4 * side, 0.3))
    next_frame()
    expect shows(tab, helpers.ink, (0.175 + 0.1 * side, 0.92))
    expect not shows(tab, helpers.ink, (0.175 - 0.07 * side, 0.92))
  }
}

test "the stage and the first camera's card are both in view, on any screen" {
  (width, height) = each((360, 640), (844, 390), (820, 1180), (1366, 650))
  tab = open_page()
  tab.resize(width, height)
  expect not tab.overflows_horizontally(css("html"))
  tab.click("Start the shoot")
  next_frame()
  expect not tab.overflows_horizontally(css("html"))
  for box in tab.bounding_boxes(css(".stage, .camera")) {
    expect box.y >= 0.0 and box.y + box.height <= F64(height)
  }
}

// The smallest of these are laptops that are zoomed to 400%.
test "the stage is big enough to comb and small enough to see, in a window of any shape" {
  tab = open_page()
  for width in [320, 400, 480, 540, 541, 700, 1040, 1041, 1920] {
    for height in [200, 256, 400, 700, 1200] {
      tab.resize(width, height)
      expect 200.0 <= tab.bounding_box(css(".stage")).width <= F64(min(width, height))
      expect not tab.overflows_horizontally(css("html"))
    }
  }
}

test "the page survives someone who presses things at random" {
  set_time_limit(3m)
  tab = open_page()
  tab.run_random_steps(60)
  expect tab.texts(css(".tally b")).last() == "2"
}

// How much the fur's color changes from pixel to pixel, on a short line through a spot.
fn roughness(tab: BrowserTab, spot: Spot, dx: F64, dy: F64) -> Int {
  (x, y) = helpers.pixels_of(tab, spot)
  line =
    List.filled_by(31, i => tab.color_at(css("#fur"), x + dx * F64(i - 15), y + dy * F64(i - 15)))
  List.filled_by(30, i => (line[i + 1].g - line[i].g).abs()).sum()
}

test "the fur is painted in streaks that run the way that it was combed" {
  tab = open_page()
  spot = (-0.2, -0.3)
  drag(tab, [(-0.8, -0.3), (0.4, -0.3)])
  expect 2 * roughness(tab, spot, 1.0, 0.0) < roughness(tab, spot, 0.0, 1.0)
  drag(tab, [(-0.2, 0.4), (-0.2, -0.8)])
  expect 2 * roughness(tab, spot, 0.0, 1.0) < roughness(tab, spot, 1.0, 0.0)
}
