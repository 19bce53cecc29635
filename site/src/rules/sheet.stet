// The contact sheet of a finished shoot, and how good it is.
import ./assignments { Assignment }
import ./photo { Photo, total_stars }

pub const press_day_stars = 12

pub data Sheet { assignment: Assignment, photos: List<Photo> }

pub fn Sheet.stars(self) -> Int { total_stars(@photos) }

pub fn Sheet.passes(self) -> Int { @photos.count(photo => photo.rating.verdict != :disaster) }

pub fn Sheet.is_won(self) -> Bool {
  spec passed = @photos.count(photo => photo.rating.verdict != :disaster)
  claim if @assignment == :press_day { result == (@stars() >= 12) }
  claim if @assignment == :red_carpet { result == (passed >= 12) }
  claim if @assignment == :nowhere_to_hide { result == (passed >= 10) }

  match @assignment {
    :press_day => @stars() >= press_day_stars
    :red_carpet => @passes() >= 12
    :nowhere_to_hide => @passes() >= 10
  }
}

pub fn Sheet.beats(self, other: Sheet) -> Bool {
  claim result == ((@is_won(), @stars()) > (other.is_won(), other.stars()))

  if @is_won() != other.is_won() { @is_won() } else { @stars() > other.stars() }
}
