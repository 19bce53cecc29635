// Where a finished shoot goes: it becomes the latest sheet in every tab, and is offered to the
// album.
//
// Before there was an album, the page stored only its latest sheet. A browser may still have such a
// pre-album sheet under that key, or get one from a tab that's been open since then. It's the only
// copy, so it's rescued into the album before anything is stored over it.
import json
import storage
import ../rules/assignments { Assignment }
import ../rules/film { Film }
import ../rules/sheet { Sheet }
import ./album
import ./game

const latest_key = "contact-sheet"

live latest_film = storage.slot<Film?>(
  latest_key,
  none,
  shows_notice: false,
  on.outside_change: take_latest_from_other_tab(),
)

// The sheet of the latest shoot to have taken all its photos, whether or not it could be stored.
pub var latest: Sheet? = develop_latest_film()

// Whether the latest sheet was left unstored, because a pre-album sheet couldn't be rescued.
var is_sparing_pre_album_sheet = false

pub live is_unsaved = @latest_film.has_failed
  or @is_sparing_pre_album_sheet
  or Assignment.all.any(assignment => album.is_unsaved(assignment))

pub fn record(finished: Sheet) {
  @latest = finished
  rescue_pre_album_sheet()
  album.add(finished)
  @is_sparing_pre_album_sheet = pre_album_sheet() is not none and album.is_unsaved(:press_day)
  if not @is_sparing_pre_album_sheet { @latest_film.set(Film(finished)) }
}

fn develop_latest_film() -> Sheet? { (try @latest_film.value).develop() }

fn take_latest_from_other_tab() {
  @latest = develop_latest_film() else return
  @is_sparing_pre_album_sheet = false
  rescue_pre_album_sheet()
  game.drop_finished_shoot()
}

task rescue_on_opening { rescue_pre_album_sheet() }

fn rescue_pre_album_sheet() {
  if pre_album_sheet() is some(sheet) { album.add(sheet) }
}

// This asks the browser, since a slot that has failed to save doesn't hear of another tab's sheet.
fn pre_album_sheet() -> Sheet? {
  film = try json.try_decode<Film>(try Storage.get(:local, latest_key))
  if film.predates_album() { film.develop() } else { none }
}
