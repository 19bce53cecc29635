// Each assignment's best score, its win and its sheet in the album, as the browser keeps them.
import storage
import ../rules/album as rules { Standing, offer, sheet_on }
import ../rules/assignments { Assignment }
import ../rules/film { Film }
import ../rules/sheet { Sheet }
import ./pool { pool }

// A score, a win and a sheet are each stored apart, so that damage to one leaves the others.
helper shelf(assignment: Assignment, score_key: Str, stored_score: storage.slot<Int>) {
  live win_key = "won/{assignment.name}"
  live film_key = "album/{assignment.name}"
  live stored_win = storage.slot(@win_key, false)
  live stored_film = storage.slot<Film?>(@film_key, none)

  live score = pool(score_key, stored_score, keep_higher)
  live win = pool(@win_key, @stored_win, keep_win)
  live film = pool(@film_key, @stored_film, offer)

  pub live sheet = sheet_on(@film.value, assignment)
  pub live standing = Standing(assignment, @score.value, @win.value, @sheet)
  pub live is_unsaved = @score.is_unsaved or @win.is_unsaved or @film.is_unsaved

  pub fn add(finished: Sheet) {
    @win.add(finished.is_won())
    @score.add(finished.stars())
    @film.add(Film(finished))
  }

  pub fn save_again() {
    @win.save_again()
    @score.save_again()
    @film.save_again()
  }
}

fn keep_higher(edit best: Int, stars: Int) { best = max(best, stars) }

fn keep_win(edit is_won: Bool, has_won: Bool) { is_won = is_won or has_won }

// Press Day's score has the key that it had when there was no other.
const press_day_key = "best-stars"
const red_carpet_key = "best-stars/red_carpet"
const nowhere_to_hide_key = "best-stars/nowhere_to_hide"

// These slots are declared where their keys are constants, so that the compiler guards the keys.
live press_day_score = storage.slot(press_day_key, 0)
live red_carpet_score = storage.slot(red_carpet_key, 0)
live nowhere_to_hide_score = storage.slot(nowhere_to_hide_key, 0)

live press_day = shelf(:press_day, press_day_key, @press_day_score)
live red_carpet = shelf(:red_carpet, red_carpet_key, @red_carpet_score)
live nowhere_to_hide = shelf(:nowhere_to_hide, nowhere_to_hide_key, @nowhere_to_hide_score)

pub live standings = [@press_day.standing, @red_carpet.standing, @nowhere_to_hide.standing]
live sheets = [@press_day.sheet, @red_carpet.sheet, @nowhere_to_hide.sheet]
live unsaved = [@press_day.is_unsaved, @red_carpet.is_unsaved, @nowhere_to_hide.is_unsaved]

pub fn standing(assignment: Assignment) -> Standing { @standings[Int(assignment)] }

pub fn sheet(assignment: Assignment) -> Sheet? { @sheets[Int(assignment)] }

pub fn is_unsaved(assignment: Assignment) -> Bool { @unsaved[Int(assignment)] }

pub fn is_open(assignment: Assignment) -> Bool { rules.is_open(assignment, @standings) }

pub fn add(finished: Sheet) {
  // There may be room by now for what couldn't be stored before.
  @press_day.save_again()
  @red_carpet.save_again()
  @nowhere_to_hide.save_again()

  match finished.assignment {
    :press_day => @press_day.add(finished)
    :red_carpet => @red_carpet.add(finished)
    :nowhere_to_hide => @nowhere_to_hide.add(finished)
  }
}
