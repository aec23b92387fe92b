import random
import time
import ./globe { Latitude, Place }
import ./plan { Waypoint }
import ./route { Route }
import ./views { View }

// Reads a time such as "2027-03-20 12:00".
pub fn utc(text: Str) -> Moment {
  time.parse("{text.replace(" ", "T")}:00Z") else panic("a test has a malformed time")
}

pub fn waypoint(time: Str, latitude: F64, longitude: F64, altitude: F64 = 0.0) -> Waypoint {
  Waypoint { time: utc(time), latitude, longitude, altitude }
}

// The tolerance is in degrees. The date line is both 180 and -180, and a pole has any longitude.
pub fn is_at(place: Place?, latitude: F64, longitude: F64, tolerance: F64 = 1e-9) -> Bool {
  found = place else return false
  apart = (found.longitude - longitude).abs()
  found.latitude.is_near(latitude, tolerance)
    and (apart <= tolerance or apart.is_near(360.0, tolerance) or latitude.abs() == 90.0)
}

// How long a leg lasts, as `wild_length` takes it, and the latitude, longitude and altitude at its
// end.
pub type WildPoint = (u8, Latitude, F64, F64)

// Returns a plan of up to 48 hours, with any floats as its longitudes and altitudes.
pub fn wild_waypoints(start: Moment, points: [WildPoint]) -> List<Waypoint> {
  var time = start, waypoints = List<Waypoint>()
  for (step, latitude, longitude, altitude) in points {
    time = min(time + wild_length(step), start + 48h)
    waypoints.push(Waypoint { time, latitude, longitude, altitude })
    if time == start + 48h { break }
  }

  waypoints
}

// Goes from a microsecond at step 0 to 48 hours at step 255. With even steps, nearly every leg
// would last hours, so the fifth power is there to make milliseconds and seconds common too.
fn wild_length(step: u8) -> Duration {
  1us + Int(i128(48h.micros()) * Int(step).pow(5) / 255.pow(5)) * 1us
}

// Returns a view of anywhere, which is often at a pole, on the date line or at a limit of the zoom.
pub fn any_view(width: Int, height: Int, seed: Int) -> View {
  var rng = random.new(seed)
  latitude = [-90.0, 90.0, rng.float() * 180.0 - 90.0][min(rng.below(8), 2)]
  longitude = [-180.0, 180.0, rng.float() * 720.0 - 360.0][min(rng.below(8), 2)]
  span = [0.1, 360.0, 0.1 + rng.float(), 0.1 + rng.float() * 359.9][min(rng.below(6), 3)]
  View(width, height, latitude, longitude, span)
}

// Returns a time now and a new arrival that a route has to accept. What's left of the flight,
// before and after, ranges from a microsecond to the most that it can be.
pub fn any_estimate(flight: Route, edit rng: random.Rng) -> (Moment, Moment) {
  now = flight.arrival() - any_length(flight.arrival() - flight.departure() + 1h, edit rng)
  from = max(now, flight.departure())
  (now, from + any_length(flight.departure() + 48h - from, edit rng))
}

fn any_length(most: Duration, edit rng: random.Rng) -> Duration {
  halvings = rng.below(2) * rng.below(40)
  (1 + (rng.below(most.micros()) >> halvings)) * 1us
}
