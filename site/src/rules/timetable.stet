// When each assignment's cameras come and fire, and when its gusts blow. Times are in seconds from
// the shoot's start.
import ./assignments { Assignment }
import ./bookings { Booking }

// Cameras that arrive together and fire together. That's a scrum, or on Press Day just one.
pub data Party { size: Int, arrives: F64, fires: F64 }

// The party that comes after this many cameras.
pub table party_after(assignment: Assignment, cameras: Int) -> Party? {
  :press_day       | _ => lone_camera_after(cameras)
  :red_carpet      | 0 => Party { size: 3, arrives: 0.0, fires: 40.0 }
  :red_carpet      | 3 => Party { size: 4, arrives: 40.0, fires: 80.0 }
  :red_carpet      | 7 => Party { size: 5, arrives: 80.0, fires: 120.0 }
  :nowhere_to_hide | 0 => Party { size: 6, arrives: 0.0, fires: 40.0 }
  :nowhere_to_hide | 6 => Party { size: 6, arrives: 40.0, fires: 80.0 }
  _                | _ => none
}

fn lone_camera_after(cameras: Int) -> Party? {
  booking = try Booking.all.get(cameras)
  Party { size: 1, arrives: booking.arrives, fires: booking.fires }
}

const seconds_between_gusts = 10.0

// A run of gusts, evenly spaced.
pub type Wind { next_gust: F64, last_gust: F64 }

const no_wind = Wind { next_gust: F64.infinity(), last_gust: 0.0 }

// Press Day's wind blows until the shoot is over. The others have none but what their scrums bring.
pub table opening_wind(assignment: Assignment) -> Wind {
  :press_day                      => Wind { next_gust: 18.0, last_gust: F64.infinity() }
  :red_carpet or :nowhere_to_hide => no_wind
}

// It blows for the first half of a scrum's countdown, even if the scrum has been called and gone.
pub fn scrum_wind(scrum: Party) -> Wind {
  Wind { next_gust: scrum.arrives, last_gust: scrum.arrives + 20.0 }
}

pub fn Wind.is_gust_due(self, seconds: F64) -> Bool { @next_gust <= min(seconds, @last_gust) }

pub fn Wind.note_gust(edit self) { @next_gust += seconds_between_gusts }
