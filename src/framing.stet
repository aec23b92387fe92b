// Finds the view that shows a whole flight.

part proofs/extents

import ./globe { Latitude, Longitude, Place }
import ./leg { Leg }
import ./route { Route }
import ./views { ScreenSide, Span, View, ViewError }

// The most of the screen's width or height that the path takes, unless even 360° is too little.
const path_share = 0.8

const least_span = 5.0

// A path that gets this far north or south is shown with every longitude.
const polar_latitude = 89.9

// A path that's exactly at a limit may be rounded to this many degrees on its other side. It's well
// under a view's `edge_tolerance`, so what it lets through is still on the screen.
const rounding = 1e-11

// The latitudes and longitudes that a path reaches. The longitudes carry on past the date line, so
// a path from 170 eastward to -170 has 170 and 190.
pub data Extent { south: Latitude, north: Latitude, west: F64, east: F64 }

pub fn flight_view(planned: Route, width: Int, height: Int) -> View fails ViewError {
  extent_of(planned).view(width, height)
}

fn Extent.view(self, width: Int, height: Int) -> View fails ViewError {
  widest = View(width, height, 0.0, 0.0, 360.0)
  if @north - @south > widest.degrees_in(F64(height)) + rounding { fail :flight_too_tall }

  middle = globe.wrapped((@west + @east) / 2.0)
  View(width, height, (@south + @north) / 2.0, middle, @span(width, height))
}

fn Extent.span(self, width: ScreenSide, height: ScreenSide) -> F64 {
  if @is_polar() { return 360.0 }
  fitting = max(@east - @west, (@north - @south) * F64(width) / F64(height))
  (fitting / path_share).clamp(least_span, 360.0)
}

fn Extent.is_polar(self) -> Bool { max(@north, -@south) >= polar_latitude - rounding }

// The view of a whole flight has all of the flight's extent on the screen.
pub proof fn flight_is_on_the_screen(planned: Route, width: Int, height: Int, place: Place) {
  claim if extent_of(planned) returns extent and flight_view(planned, width, height) returns view {
    if extent.holds(place) { view.pixel_of(place) is not none }
  }

  if extent_of(planned) returns extent and extent.holds(place) {
    extent_is_on_the_screen(extent, width, height, place)
  }
}

// Unless a leg goes over a pole, it heads east or west all the way, for under 180°. So its ends are
// enough to give its longitudes.
pub fn extent_of(planned: Route) -> Extent {
  Place { latitude, longitude } = planned.pieces[0].leg.origin.place()
  var extent = Extent { south: latitude, north: latitude, west: longitude, east: longitude }
  var east = longitude
  planned.for_each_leg(leg => {
    for progress in [0.0, 1.0] {
      place = leg.up_after(progress).place()
      east = place.longitude + 360.0 * ((east - place.longitude) / 360.0).round()
      extent.include(place.latitude, east)
    }

    if bulge_of(leg) is some(farthest) { extent.include(farthest, east) }
  })

  extent
}

fn Extent.include(edit self, latitude: Latitude, east: F64) {
  (@south, @north) = (min(@south, latitude), max(@north, latitude))
  (@west, @east) = (min(@west, east), max(@east, east))
}

// Returns the latitude at which a leg turns from northward to southward or back, if it does.
fn bulge_of(leg: Leg) -> Latitude? {
  left = try leg.left
  (first, last) = (left.cross(leg.origin), left.cross(leg.up_after(1.0)))  // The headings.
  if (first.z > 0.0) == (last.z > 0.0) { return none }

  // A great circle gets as far from the equator as its axis is from the Earth's. On a leg of nearly
  // half the world, `left` is only roughly the axis of the circle that's flown.
  tilt = 90.0 - leg.origin.cross(first).place().latitude.abs()
  if first.z > 0.0 { tilt } else { -tilt }
}

// Whether a place is in an extent, give or take rounding. The aircraft is always in its flight's,
// but the prover can't follow a great circle, so the claim that it's on the screen has this as its
// condition.
pub fn Extent.holds(self, place: Place) -> Bool {
  east = place.longitude
  is_in_range = -1e20 <= @west <= 180.0 and -180.0 <= @east <= 1e20
  is_in_band = @reaches(east) or @reaches(east - 360.0) or @reaches(east + 360.0)
  is_in_range
    and @south - rounding <= place.latitude <= @north + rounding
    and (is_in_band or @is_polar())
}

fn Extent.reaches(self, east: F64) -> Bool { @west - 1e-6 <= east <= @east + 1e-6 }
