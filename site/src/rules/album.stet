// What the player has to show for each assignment, and which of them that opens.
import ./assignments { Assignment }
import ./film { Film }
import ./sheet { Sheet, press_day_stars }
import ./shoot { Shoot }

pub data Standing { best_stars: Int, is_won: Bool }

// The score, the win and the album's sheet are stored apart, so any of them may be missing. Press
// Day's score is enough to show its win, as it has to be for one from before there were wins.
pub fn Standing.new(
  assignment: Assignment,
  best_stars: Int,
  is_won: Bool,
  sheet: Sheet?,
) -> Standing {
  claim result.best_stars == max(best_stars, sheet?.stars() else best_stars)
  claim result.is_won
    == (is_won or (sheet?.is_won() else false) or (assignment == :press_day and best_stars >= 12))

  is_won_on_stars = assignment == :press_day and best_stars >= press_day_stars
  kept = sheet else return Standing { best_stars, is_won: is_won or is_won_on_stars }
  Standing {
    best_stars: max(best_stars, kept.stars()),
    is_won: is_won or is_won_on_stars or kept.is_won(),
  }
}

// There's a standing for each assignment, in their order.
pub fn is_open(assignment: Assignment, standings: [Standing; 3]) -> Bool {
  claim result == match assignment {
    :press_day => true
    :red_carpet => standings[0].is_won
    :nowhere_to_hide => standings[1].is_won
  }

  opener = assignment.previous() else return true
  standings[Int(opener)].is_won
}

// Returns none if the assignment is locked.
pub fn begin_shoot(assignment: Assignment, standings: [Standing; 3], seed: Int) -> Shoot? {
  claim (result is not none) == is_open(assignment, standings)
  claim if result is some(shoot) { shoot.assignment == assignment and shoot.photos.is_empty() }

  if is_open(assignment, standings) { Shoot(assignment, seed) } else { none }
}

// Returns none if the film in an assignment's place is missing, damaged or another's.
pub fn sheet_on(film: Film?, assignment: Assignment) -> Sheet? {
  sheet = try (try film).develop()
  if sheet.assignment == assignment { sheet } else { none }
}

// Puts a film in its place in the album, unless the sheet that's there is as good. The film may be
// missing, since this also merges two versions of one place: the browser's, and the one that a tab
// is holding. An empty place has nothing to offer, and nor has a damaged film.
pub fn offer(edit place: Film?, film: Film?) {
  spec is_wanted = film?.develop() is some(sheet)
    and (sheet_on(old place, sheet.assignment) is not some(held) or sheet.beats(held))
  claim if is_wanted { identical(place, film) } else { identical(place, old place) }

  // A winning sheet never gives way to one that didn't win, or that has no more stars.
  claim if film?.develop() is some(sheet)
      and sheet_on(old place, sheet.assignment) is some(held)
      and held.is_won() {
    identical(place, old place) or (sheet.is_won() and sheet.stars() > held.stars())
  }

  sheet = film?.develop() else return
  if sheet_on(place, sheet.assignment) is some(held) and not sheet.beats(held) { return }
  place = film
}
