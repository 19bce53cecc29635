// The three kinds of shoot, in the order that they open.
import json { Json }
import ./cube { ScrumSize }

pub table Assignment | title: Str        | cameras: Str                       | goal: Str {
  press_day          | "Press Day"       | "twelve cameras in 100 seconds"    | "12 stars or more"
  red_carpet         | "The Red Carpet"  | "scrums of three, four, then five" | "all twelve photos pass"
  nowhere_to_hide    | "Nowhere to Hide" | "two scrums of six"                | "ten photos pass"
}

Assignment is Json

pub fn Assignment.has_scrums(self) -> Bool { self != :press_day }

// Winning an assignment opens the next.
pub fn Assignment.next(self) -> Assignment? { Assignment.all.get(Int(self) + 1) }

pub fn Assignment.previous(self) -> Assignment? { Assignment.all.get(Int(self) - 1) }

// Cameras that arrive together and fire together. Times are in seconds from the shoot's start.
pub data Scrum { size: ScrumSize, arrives: F64, fires: F64 }

// The scrum that comes once this many photos have been taken.
pub table scrum_after(assignment: Assignment, photos: Int) -> Scrum? {
  :red_carpet      | 0 => Scrum { size: 3, arrives: 0.0, fires: 40.0 }
  :red_carpet      | 3 => Scrum { size: 4, arrives: 40.0, fires: 80.0 }
  :red_carpet      | 7 => Scrum { size: 5, arrives: 80.0, fires: 120.0 }
  :nowhere_to_hide | 0 => Scrum { size: 6, arrives: 0.0, fires: 40.0 }
  :nowhere_to_hide | 6 => Scrum { size: 6, arrives: 40.0, fires: 80.0 }
  _                | _ => none
}
