// A finished shoot, in the form that the browser keeps. It has no verdicts and no list of cowlicks.
// Those are worked out afresh from the hair, so nothing that's stored can make a bad photo pass.
import crc
import json { Json }
import math { pi }
import vectors { vec3 }
import ./assignments { Assignment }
import ./bookings { shot_count }
import ./coat { Coat }
import ./photo { Photo }
import ./sheet { Sheet }
import ./skin { Angle }
import ./sphere { Patch }

// The checksum shows up damage that would still read as a shoot, such as one wrong digit. A film
// with no assignment was made when Press Day was the only one.
pub type Film { negatives: List<Negative>, checksum: u32, assignment: Assignment? = none }
pub Film is Json

data Negative { magazine: Text, center: (F64, F64, F64), radius: F64, angles: List<Angle> }
Negative is Json

pub fn Film.new(sheet: Sheet) -> Film {
  claim result.is_film_of(sheet)

  negatives = sheet.photos.map(photo => Negative(photo))
  Film {
    checksum: checksum_of(sheet.assignment, negatives),
    negatives,
    assignment: sheet.assignment,
  }
}

// Returns none if the film is damaged.
pub fn Film.develop(self) -> Sheet? {
  claim if result is some(sheet) { sheet.photos.size == 12 and @is_film_of(sheet) }

  assignment = @assignment else :press_day
  if @negatives.size != shot_count or @checksum != checksum_of(assignment, @negatives) {
    return none
  }

  var photos = List<Photo>()
  for negative in @negatives { photos.push(try negative.develop()) }
  Sheet { assignment, photos }
}

pub fn Film.predates_album(self) -> Bool { @assignment is none }

pub spec fn Film.is_film_of(self, sheet: Sheet) -> Bool {
  sheet.assignment == (@assignment else :press_day) and are_negatives_of(@negatives, sheet.photos)
}

// A photo's rating and its cowlicks follow from these.
spec fn are_negatives_of(negatives: [Negative], photos: [Photo]) -> Bool {
  negatives.size == photos.size and every i, photo in photos {
    center = photo.patch.center
    negatives[i].magazine == photo.magazine
      and negatives[i].angles == photo.coat.angles
      and identical(negatives[i].center, (center.x, center.y, center.z))
      and identical(negatives[i].radius, photo.patch.radius)
  }
}

fn Negative.new(photo: Photo) -> Negative {
  Patch { center, radius } = photo.patch
  Negative {
    magazine: photo.magazine,
    center: (center.x, center.y, center.z),
    radius,
    angles: photo.coat.angles,
  }
}

fn Negative.develop(self) -> Photo? {
  center = vec3(@center.0, @center.1, @center.2)
  is_on_ball = (center.length() - 1.0).abs() < 1e-6
  if not (is_on_ball and 0.0 < @radius < pi / 2.0) { return none }
  Photo(@magazine, try Coat.from_angles(@angles), Patch { center, radius: @radius })
}

// Press Day's starts from 0, as it always has.
fn checksum_of(assignment: Assignment, negatives: List<Negative>) -> u32 {
  crc.crc32(u32(Int(assignment)), json.encode(negatives))
}
