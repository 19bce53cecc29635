// The three kinds of shoot, in the order that they open.
import json { Json }

pub table Assignment | title: Str        | cameras: Str                       | goal: Str {
  press_day          | "Press Day"       | "twelve cameras in 100 seconds"    | "12 stars or more"
  red_carpet         | "The Red Carpet"  | "scrums of three, four, then five" | "all twelve photos pass"
  nowhere_to_hide    | "Nowhere to Hide" | "two scrums of six"                | "ten photos pass"
}

Assignment is Json

pub fn Assignment.has_scrums(self) -> Bool { self != :press_day }

// Winning an assignment opens the next.
pub fn Assignment.next(self) -> Assignment? { Assignment.all.get(Int(self) + 1) }

pub fn Assignment.previous(self) -> Assignment? { Assignment.all.get(Int(self) - 1) }
