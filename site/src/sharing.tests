// The mouse, fingers and the keyboard share one comb.
import test_tabs { wait }
import ./helpers { open_page, point_at, tally }

with test_tabs

const canceled = "2 whorls − 0 partings = 2 always"

test "a mouse that slips off the stage doesn't end the keyboard's stroke" {
  tab = open_page()
  point_at(tab, (1.4, 1.4))
  tab.key_down("c")
  tab.hover("Help")
  tab.key_down("right")
  wait(1s)
  expect tally(tab) == canceled
}
