import random
import time
import ./picture { Picture }
import ./route { Waypoint }

// Reads a time such as "2027-03-20 12:00".
pub fn utc(text: Str) -> Moment {
  time.parse("{text.replace(" ", "T")}:00Z") else panic("a test has a malformed time")
}

// Returns a picture of random pixels.
pub fn noise(width: Size, height: Size, seed: Int) -> Picture {
  var rng = random.new(seed)
  Picture(width, height, List.filled_by(width * height, _ => u32(rng.below(1 << 32))))
}

pub fn waypoint(time: Str, latitude: F64, longitude: F64, altitude: F64 = 0.0) -> Waypoint {
  Waypoint { time: utc(time), latitude, longitude, altitude }
}
