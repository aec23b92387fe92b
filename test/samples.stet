// The pictures and the route that tests, scripts and benchmarks share. A program can't import a
// .tests file, so these aren't in src/helpers.tests.

import random
import ../src/picture { Picture }
import ../src/plan { Waypoint }
import ../src/route { Route }

// Returns a picture of random pixels, whose alphas are as `any_pixels` says.
pub fn noise(width: Size, height: Size, seed: Int, alpha_gap: Int = 1) -> Picture {
  var rng = random.new(seed)
  Picture(width, height, any_pixels(edit rng, width * height, alpha_gap))
}

// One pixel in `alpha_gap` has any alpha, and the rest are opaque. The fingerprints in
// same_maps.stet depend on just which numbers this draws.
pub fn any_pixels(edit rng: random.Rng, count: Size, alpha_gap: Int) -> List<u32> {
  List.filled_by(count, _ => {
    u32(rng.below(1 << 32)) | if rng.below(alpha_gap) == 0 { 0 } else { u32(0xff00_0000) }
  })
}

// An `alpha_gap` that's far more than any picture has pixels.
pub const all_opaque = 1 << 40

pub const takeoff = Moment.from_seconds(1_813_564_800)  // 08:00 UTC on 21 June 2027.

pub const tokyo = Waypoint { time: takeoff, latitude: 35.55, longitude: 139.78, altitude: 0.0 }

pub const top_of_climb = Waypoint {
  time: takeoff + 25m,
  latitude: 35.9,
  longitude: 143.0,
  altitude: 11_000.0,
}

pub const california = Waypoint {
  time: takeoff + 9h,
  latitude: 38.6,
  longitude: -125.0,
  altitude: 11_000.0,
}

// The route of README.md's example.
pub fn pacific() -> Route { Route([tokyo, top_of_climb, california]) }
