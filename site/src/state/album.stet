// Each assignment's best score, its win and its sheet in the album, as the browser keeps them.
import storage
import ../rules/album as rules { Standing, offer, sheet_on }
import ../rules/assignments { Assignment }
import ../rules/film { Film }
import ../rules/sheet { Sheet }

// A score, a win and a sheet each have their own slot, so that damage to one leaves the others. A
// slot that can't be saved holds its value for the visit, and never saves over another tab's.
helper shelf(assignment: Assignment, score: storage.slot<Int>) {
  live win = storage.slot("won/{assignment.name}", false, shows_notice: false)
  live film = storage.slot<Film?>("album/{assignment.name}", none, shows_notice: false)

  pub live sheet = sheet_on(@film.value, assignment)
  pub live standing = Standing(assignment, score.value, @win.value, @sheet)
  pub live is_unsaved = score.has_failed or @win.has_failed or @film.has_failed

  pub fn add(finished: Sheet) {
    if finished.is_won() { @win.set(true) }
    earned = finished.stars()
    score.change(best => best = max(best, earned))
    @film.change(place => offer(edit place, finished))
  }

  pub fn save_again() {
    if @win.has_failed { @win.set(true) }
    if score.has_failed {
      score.change(_ => {})
    }

    if @film.has_failed {
      @film.change(_ => {})
    }
  }
}

// Press Day's score has the key that it had when there was no other.
live press_day_score = storage.slot("best-stars", 0, shows_notice: false)
live red_carpet_score = storage.slot("best-stars/red_carpet", 0, shows_notice: false)
live nowhere_to_hide_score = storage.slot("best-stars/nowhere_to_hide", 0, shows_notice: false)

live press_day = shelf(:press_day, @press_day_score)
live red_carpet = shelf(:red_carpet, @red_carpet_score)
live nowhere_to_hide = shelf(:nowhere_to_hide, @nowhere_to_hide_score)

pub live standings = [@press_day.standing, @red_carpet.standing, @nowhere_to_hide.standing]
live sheets = [@press_day.sheet, @red_carpet.sheet, @nowhere_to_hide.sheet]
live unsaved = [@press_day.is_unsaved, @red_carpet.is_unsaved, @nowhere_to_hide.is_unsaved]

pub fn standing(assignment: Assignment) -> Standing { @standings[Int(assignment)] }

pub fn sheet(assignment: Assignment) -> Sheet? { @sheets[Int(assignment)] }

pub fn is_unsaved(assignment: Assignment) -> Bool { @unsaved[Int(assignment)] }

pub fn is_open(assignment: Assignment) -> Bool { rules.is_open(assignment, @standings) }

pub fn add(finished: Sheet) {
  // There may be room by now for what couldn't be stored before.
  @press_day.save_again()
  @red_carpet.save_again()
  @nowhere_to_hide.save_again()

  match finished.assignment {
    :press_day => @press_day.add(finished)
    :red_carpet => @red_carpet.add(finished)
    :nowhere_to_hide => @nowhere_to_hide.add(finished)
  }
}
