// The keys and the text that sheets are stored under, which players' browsers already hold.
import codec
import sha256 { sha256 }
import test_tabs { BrowserTab }
import ../helpers { ShownSheet, finish_shoot, latest_button, open_page, read_sheet, veteran }
import ../player { KnownLuck, Player }
import ../rules/assignments { Assignment }
import ../rules/helpers as rules { homes_near }
import ../state/luck { Luck }

with test_tabs, Luck = KnownLuck {}

// What `play` left in the browser on 2027-01-08: the album's key, the stars of the twelve photos,
// and the SHA-256 of the sheet's text. A text is about 175 KB, so the test plays again to get it. A
// digest that changes means that the format has changed, or else the way that a shoot goes.
const specimens = [
  (
    Assignment.press_day,
    "album/press_day",
    "330000000000",
    "86c0af1d16d206858167968b430ae0cd22674278f6f4ddca9687056b9c4995e7",
  ),
  (
    Assignment.red_carpet,
    "album/red_carpet",
    "311121311112",
    "ffc6de641660a86e27334428303cfeb227cc44a50d18b39e6bff8bf23e0979af",
  ),
  (
    Assignment.nowhere_to_hide,
    "album/nowhere_to_hide",
    "301321101132",
    "7f6ae054afa276cd6d9eb1bc45cab840a5af4908ea63095d2273a3bd7cfe2f7b",
  ),
]

fn play(tab: BrowserTab, assignment: Assignment) {
  if assignment == :press_day { return finish_shoot(tab, assignment, cover_shots: 2) }
  var player = Player(tab, assignment)
  player.finish(playing => {
    homes_near(if assignment == :red_carpet { playing.blind_spot() } else { playing.center(1) })
  })
}

// The stars of each photo, as in "333300000000".
fn stars_on(sheet: ShownSheet) -> Text {
  sheet.photos.map(words => "{words.split_text("★").list().size - 1}").join("")
}

test "each assignment's sheet is stored as it always was, and that text opens with its verdicts" {
  set_time_limit(6m)
  (assignment, album_key, stars, digest) = each(specimens)
  tab = open_page(stored: veteran)
  play(tab, assignment)
  text = tab.stored(:local, "contact-sheet") else panic("the sheet was stored")
  expect codec.hex(sha256(text)) == digest and tab.stored(:local, album_key) == text

  tab.reload()
  for button in [latest_button, "Album: {assignment.title}"] {
    sheet = read_sheet(tab, button: button)
    expect sheet.outcome.starts_with(assignment.title) and stars_on(sheet) == stars
  }
}
