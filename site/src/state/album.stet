// Each assignment's best score, its win and its sheet in the album, as the browser keeps them.
import arrays
import storage
import ../rules/album as rules { Standing, offer, sheet_on }
import ../rules/assignments { Assignment }
import ../rules/film { Film }
import ../rules/sheet { Sheet }
import ./pool { pool }

// What an assignment's shelf has on it, and what it can be told to do.
data Contents { standing: Standing, sheet: Sheet?, is_unsaved: Bool }
type Chore = add(Sheet) | save_again

// A score, a win and a sheet are each stored apart, so that damage to one leaves the others.
helper shelf(assignment: Assignment, score_key: Str, stored_score: storage.slot<Int>) {
  live win_key = "won/{assignment.name}"
  live film_key = "album/{assignment.name}"
  live stored_win = storage.slot(@win_key, false)
  live stored_film = storage.slot<Film?>(@film_key, none)

  live score = pool(score_key, stored_score, keep_higher)
  live win = pool(@win_key, @stored_win, keep_win)
  live film = pool(@film_key, @stored_film, offer)

  live sheet = sheet_on(@film.value, assignment)

  pub live contents = Contents {
    standing: Standing(assignment, @score.value, @win.value, @sheet),
    sheet: @sheet,
    is_unsaved: @score.is_unsaved or @win.is_unsaved or @film.is_unsaved,
  }

  pub fn carry_out(chore: Chore) {
    match chore {
      :add(finished) => {
        @win.add(finished.is_won())
        @score.add(finished.stars())
        @film.add(Film(finished))
      }
      :save_again => {
        @win.save_again()
        @score.save_again()
        @film.save_again()
      }
    }
  }
}

fn keep_higher(edit best: Int, stars: Int) { best = max(best, stars) }

fn keep_win(edit is_won: Bool, has_won: Bool) { is_won = is_won or has_won }

// A score's slot is made here, where its key is a constant, so that the compiler guards that key.
// Press Day's is the one that it had when there was no other assignment.
const press_day_key = "best-stars"
live press_day_score = storage.slot(press_day_key, 0)
live press_day = shelf(:press_day, press_day_key, @press_day_score)

const red_carpet_key = "best-stars/red_carpet"
live red_carpet_score = storage.slot(red_carpet_key, 0)
live red_carpet = shelf(:red_carpet, red_carpet_key, @red_carpet_score)

const nowhere_to_hide_key = "best-stars/nowhere_to_hide"
live nowhere_to_hide_score = storage.slot(nowhere_to_hide_key, 0)
live nowhere_to_hide = shelf(:nowhere_to_hide, nowhere_to_hide_key, @nowhere_to_hide_score)

// A helper can't be put in a list, so all reading goes through this, and all changes through
// `tell_shelf`.
live shelved = [@press_day.contents, @red_carpet.contents, @nowhere_to_hide.contents]

fn tell_shelf(assignment: Assignment, chore: Chore) {
  match assignment {
    :press_day => @press_day.carry_out(chore)
    :red_carpet => @red_carpet.carry_out(chore)
    :nowhere_to_hide => @nowhere_to_hide.carry_out(chore)
  }
}

pub live standings = arrays.map(@shelved, contents => contents.standing)

pub fn standing(assignment: Assignment) -> Standing { @standings[Int(assignment)] }

pub fn sheet(assignment: Assignment) -> Sheet? { @shelved[Int(assignment)].sheet }

pub fn is_unsaved(assignment: Assignment) -> Bool { @shelved[Int(assignment)].is_unsaved }

pub fn is_open(assignment: Assignment) -> Bool { rules.is_open(assignment, @standings) }

pub fn add(finished: Sheet) {
  // There may be room by now for what couldn't be stored before.
  for assignment in Assignment.all { tell_shelf(assignment, :save_again) }
  tell_shelf(finished.assignment, :add(finished))
}
