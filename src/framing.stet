// Finds the view that shows a whole flight.

import ./globe { Latitude, Place }
import ./route { Leg, Route }
import ./views { View, ViewError }

// The most of the screen's width or height that the path takes, unless even 360° is too little.
const path_share = 0.8

const least_span = 5.0

// A path that gets this far north or south is shown with every longitude.
const polar_latitude = 89.9

// A path that's exactly at a limit may be rounded to this many degrees on its other side. It's well
// under a view's `edge_tolerance`, so what it lets through is still on the screen.
const rounding = 1e-11

// The latitudes and longitudes that a path reaches. The longitudes carry on past the date line, so
// a path from 170 eastward to -170 has 170 and 190.
data Extent { south: Latitude, north: Latitude, west: F64, east: F64 }

pub fn flight_view(planned: Route, width: Int, height: Int) -> View fails ViewError {
  extent = extent_of(planned.legs)
  (across, down) = (extent.east - extent.west, extent.north - extent.south)
  widest = View(width, height, 0.0, 0.0, 360.0)
  if down > widest.degrees_in(F64(height)) + rounding { fail :flight_too_tall }

  is_polar = max(extent.north, -extent.south) >= polar_latitude - rounding
  needed = max(across, down * F64(width) / F64(height)) / path_share
  span = if is_polar { 360.0 } else { needed.clamp(least_span, 360.0) }
  View(width, height, (extent.south + extent.north) / 2.0, (extent.west + extent.east) / 2.0, span)
}

// Unless a leg goes over a pole, it heads east or west all the way, for under 180°. So its ends are
// enough to give its longitudes.
fn extent_of(legs: [Leg]) -> Extent {
  Place { latitude, longitude } = legs[0].origin.place()
  var extent = Extent { south: latitude, north: latitude, west: longitude, east: longitude }
  var east = longitude
  for leg in legs {
    for time in [leg.start, leg.end] {
      place = leg.up_at(time).place()
      east = place.longitude + 360.0 * ((east - place.longitude) / 360.0).round()
      extent.include(place.latitude, east)
    }

    if bulge_of(leg) is some(farthest) { extent.include(farthest, east) }
  }

  extent
}

fn Extent.include(edit self, latitude: Latitude, east: F64) {
  (@south, @north) = (min(@south, latitude), max(@north, latitude))
  (@west, @east) = (min(@west, east), max(@east, east))
}

// Returns the latitude at which a leg turns from northward to southward or back, if it does.
fn bulge_of(leg: Leg) -> Latitude? {
  left = try leg.left
  (first, last) = (left.cross(leg.origin), left.cross(leg.up_at(leg.end)))  // The headings.
  if (first.z > 0.0) == (last.z > 0.0) { return none }

  // A great circle gets as far from the equator as its axis is from the Earth's. On a leg of nearly
  // half the world, `left` is only roughly the axis of the circle that's flown.
  tilt = 90.0 - leg.origin.cross(first).place().latitude.abs()
  if first.z > 0.0 { tilt } else { -tilt }
}
