// The Red Carpet and Nowhere to Hide, as they're played on the page.
import test_tabs { BrowserTab, css, wait }
import ./helpers {
  assignment_cards, open_assignments, open_page, read_sheet, start_assignment, tally, veteran,
}
import ./player { KnownLuck, Player }
import ./rules/helpers as rules { homes_near }
import ./state/luck { Luck }

with test_tabs, Luck = KnownLuck {}

fn waiting(tab: BrowserTab) -> List<Int> {
  tab.texts(css(".camera b")).filter_map(name => name.cut('.').0.to_int())
}

// Each card or photo that's spoiled, by its place in the list.
fn spoiled(tab: BrowserTab, target: Str) -> List<Text> {
  captions = tab.texts(css(target))
  List
    .filled_by(captions.size, i => "{i + 1}: {captions[i]}")
    .filter(line => not line.contains("smooth"))
}

test "The Red Carpet's scrums come and fire on time, and a pause holds up cameras and gusts" {
  set_time_limit(3m)
  tab = open_page(stored: veteran)
  start_assignment(tab, :red_carpet)
  wait(9500ms)
  expect waiting(tab) == [1, 2, 3] and tally(tab) == "3 whorls − 1 parting = 2 always"
  tab.press("p")
  wait(60s)
  tab.click("Resume")
  expect tab.texts(css(".countdown")).all(left => left == "31s")
  expect tally(tab) == "3 whorls − 1 parting = 2 always"
  wait(4s)
  expect tally(tab) == "4 whorls − 2 partings = 2 always"

  wait(26s)
  expect waiting(tab) == [1, 2, 3] and tally(tab) == "5 whorls − 3 partings = 2 always"
  for numbers in [[4, 5, 6, 7][..], [8, 9, 10, 11, 12][..]] {
    wait(1s)
    expect waiting(tab) == numbers and tab.count(css(".thumbnails canvas")) == numbers[0] - 1
    wait(39s)
    expect waiting(tab) == numbers
  }

  wait(2s)
  expect tab.count(css(".contact-sheet li")) == 12
}

test "N visits each of a scrum's cameras in turn" {
  set_time_limit(2m)
  var player = Player(open_page(stored: veteran), :nowhere_to_hide)
  for index in [1, 2, 3, 4, 5, 0] {
    player.tab.press("n")
    wait(1s)
    player.viewpoint = player.viewpoint.turned_toward(player.center(index), share: 1.0)
    for cowlick in player.coat.cowlicks {
      seen = player.viewpoint.see(cowlick.place())
      if cowlick.kind == :whorl and seen.z > 0.2 {
        expect helpers.shows(player.tab, helpers.whorl_color, (seen.x, seen.y))
      }
    }
  }
}

test "in the scrum of five, a whorl between two patches spoils just those two" {
  set_time_limit(3m)
  tab = open_page(stored: veteran)
  var player = Player(tab, :red_carpet)
  for seconds in [25.0, 65.0, 105.0] {
    player.wait_until(seconds)
    player.tidy(homes_near(player.blind_spot()))
    expect spoiled(tab, ".forecast").is_empty()
  }

  expect tab.count(css(".camera .stars")) == 5
  between = (player.center(1) + player.center(2)).normalize_or_zero()
  player.tidy((player.blind_spot(), between))
  expect spoiled(tab, ".forecast") == ["2: 1 cowlick in the patch", "3: 1 cowlick in the patch"]
  wait(17s)
  expect spoiled(tab, ".contact-sheet li small")
    == ["9: 1 cowlick in the patch", "10: 1 cowlick in the patch"]
  expect read_sheet(tab).outcome
    == "The Red Carpet: not won. 10 of 12 photos passed. To win: all twelve photos pass."
}

test "twelve passes win The Red Carpet, and open Nowhere to Hide for good" {
  set_time_limit(3m)
  tab = open_page()
  tab.store(:local, "best-stars", "12")
  var player = Player(tab, :red_carpet)
  player.finish(playing => homes_near(playing.blind_spot()))
  expect read_sheet(tab).outcome == "The Red Carpet: won! 12 of 12 photos passed."
  expect tab.is_visible("Next: Nowhere to Hide") and not tab.has_text(css(".moral"), "No comb")

  // The win doesn't hang on the sheet.
  for key in ["album/red_carpet", "contact-sheet"] { tab.store(:local, key, "") }
  tab.reload()
  expect open_assignments(tab).size == 3 and assignment_cards(tab)[1].contains("Won")
}

test "giving both whorls to one camera wins Nowhere to Hide, whose sheet says why that's the best" {
  set_time_limit(3m)
  tab = open_page(stored: veteran)
  var player = Player(tab, :nowhere_to_hide)
  player.finish(playing => homes_near(playing.center(1)))
  expect spoiled(tab, ".contact-sheet li small")
    == ["2: 2 cowlicks in the patch", "8: 2 cowlicks in the patch"]
  expect read_sheet(tab).outcome == "Nowhere to Hide: won! 10 of 12 photos passed."
  expect tab.has_text(
    css(".moral"),
    "No comb could pass all twelve. Six patches cover the whole ball",
  )
  expect tab.texts(css(".contact-sheet button")) == ["Shoot again", "Save as a picture", "Close"]
  tab.click("Close")
  expect assignment_cards(tab)[2].starts_with("Nowhere to Hide Won")
}

test "a whorl in each of two patches leaves nine passes, which doesn't win Nowhere to Hide" {
  set_time_limit(3m)
  tab = open_page(stored: veteran)
  var player = Player(tab, :nowhere_to_hide)
  player.finish(playing => {
    if playing.shoot.photos.is_empty() {
      (playing.center(0), playing.center(4))
    } else {
      homes_near(playing.center(0))
    }
  })

  expect read_sheet(tab).outcome
    == "Nowhere to Hide: not won. 9 of 12 photos passed. To win: ten photos pass."
}
