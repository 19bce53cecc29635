// The photographers of a shoot, in order of arrival. The times and sizes are Press Day's, in
// seconds from its start. They come closer and closer together, and the last three all fire at
// once.
pub table Booking | magazine: Str         | arrives: F64 | fires: F64 | radius: F64 {
  vanity_fur      | "Vanity Fur"          | 0.0          | 16.0       | 0.36
  rolling_comb    | "Rolling Comb"        | 13.0         | 28.0       | 0.38
  daily_whorl     | "The Daily Whorl"     | 23.0         | 39.0       | 0.38
  hairpers        | "Hairper’s Bazaar"    | 32.0         | 48.0       | 0.4
  globe           | "The Globe"           | 40.0         | 56.0       | 0.42
  fuzzfeed        | "Fuzzfeed"            | 47.0         | 63.0       | 0.42
  new_yarner      | "The New Yarner"      | 53.0         | 69.0       | 0.44
  tangent         | "Tangent Weekly"      | 59.0         | 75.0       | 0.44
  geodesic        | "National Geodesic"   | 65.0         | 81.0       | 0.5
  fluffington     | "Fluffington Post"    | 81.0         | 100.0      | 0.46
  sphere          | "Sphere of the Year"  | 82.0         | 100.0      | 0.46
  ball_street     | "Ball Street Journal" | 83.0         | 100.0      | 0.46
}

pub const shot_count = Booking.all.size

// The number that's on a camera and on its card.
pub fn Booking.number(self) -> Int { Int(self) + 1 }
