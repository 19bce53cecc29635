// Things to try in the dressing room, which lead up to the theorem.
import json { Json }
import ./coat { Coat }
import ./sphere { distance }

pub table Lesson | title: Str {
  cancel         | "Cancel a pair"
  flatten        | "Smooth the fur"
  turn           | "Look round the back"
  gust           | "Make a mess"
  last_two       | "Try to lose the last two"
}

Lesson is Json

pub table hint(lesson: Lesson) -> Str {
  :cancel   => "Drag a whorl (+) onto a parting (−)."
  :flatten  => "Start a stroke where there’s no cowlick."
  :turn     => "Drag the backdrop to turn the ball."
  :gust     => "Blow a gust, and watch the count."
  :last_two => "Cancel every parting, then drag what’s left together."
}

// They may have met in a knot, which shows as three whorls and a parting.
pub fn have_last_two_met(coat: Coat) -> Bool {
  coat.cowlicks.all(one => coat.cowlicks.all(other => distance(one.place(), other.place()) < 0.25))
}
