// Shades a seatback world map with daylight, twilight and city lights, and tells passengers when
// and on which side the sun will appear.
//
// SPEC.md's rules are claimed on the calls below. `is_map` and `is_view` say that full daylight and
// full night are exactly the pictures, and that every pixel is within one color level of the plain
// version. `alternates` says that sunrises and sunsets take turns.

pub module

import ./src/events
import ./src/framing
import ./src/globe
import ./src/picture
import ./src/plan
import ./src/route
import ./src/shading
import ./src/sun
import ./src/view_shading
import ./src/views
import ./src/windows

pub type Place = globe.Place
pub type Latitude = globe.Latitude
pub type Longitude = globe.Longitude

pub type Picture = picture.Picture
pub type PictureError = picture.PictureError

pub type Waypoint = plan.Waypoint
pub type Route = route.Route
pub type RouteError = plan.RouteError
pub type ArrivalError = route.ArrivalError

pub type SunEvent = events.SunEvent
pub type SunEventKind = events.SunEventKind
pub type Window = windows.Window
pub type Side = windows.Side

pub type View = views.View
pub type ViewError = views.ViewError
pub type Pixel = views.Pixel
pub type ScreenSide = views.ScreenSide
pub type Span = views.Span

pub data FlightMap { map: Picture, upcoming: List<SunEvent> }

// Returns the map as it looks now, and the sunrises and sunsets that are still to come.
pub fn render(day: Picture, night: Picture, now: Moment, planned: Route) -> FlightMap
    fails PictureError {
  claim if picture.have_one_size(day, night) { succeeds } else { fails :different_sizes }
  claim if succeeds { picture.have_one_size(result.map, day) }
  claim if succeeds { shading.is_map(result.map.pixels, day, night, now) }

  claim if succeeds { events.alternates(result.upcoming) }
  claim if succeeds {
    identical(result.upcoming, sun_events(planned).filter(event => event.time >= now))
  }

  FlightMap { map: shade(day, night, now), upcoming: events.upcoming(sun_events(planned), now) }
}

// Returns the map as it looks at the given time. The two pictures have to be the same size.
pub fn shade(day: Picture, night: Picture, time: Moment) -> Picture fails PictureError {
  claim if picture.have_one_size(day, night) { succeeds } else { fails :different_sizes }
  claim if succeeds { picture.have_one_size(result, day) }
  claim if succeeds { shading.is_map(result.pixels, day, night, time) }

  shading.shade(day, night, time)
}

// Like `shade`, but draws over a frame that you already have, which is faster. The frame has to
// have as many pixels as each picture. A failure leaves it as it was.
pub fn shade_into(edit frame: [u32], day: Picture, night: Picture, time: Moment)
    fails PictureError {
  claim succeeds == (picture.have_one_size(day, night) and frame.size == day.pixels.size)
  claim if fails problem {
    problem == picture.size_error(day, night, day.width, day.height, frame.size)
  }

  claim if succeeds { shading.is_map(frame, day, night, time) } else { frame == old frame }

  shading.shade_into(edit frame, day, night, time)
}

// Like `render`, but the map is what a view shows. The events needn't be on the screen.
pub fn render_view(
  day: Picture,
  night: Picture,
  now: Moment,
  planned: Route,
  view: View,
) -> FlightMap fails PictureError {
  claim succeeds == view_shading.are_usable(day, night)
  claim if fails problem {
    problem == view_shading.problem_with(view.width * view.height, day, night, view)
  }

  claim if succeeds {
    result.map.width == view.width and result.map.height == view.height
  }

  claim if succeeds {
    view_shading.is_view(result.map.pixels, day, night, now, view)
  }

  claim if succeeds { events.alternates(result.upcoming) }
  claim if succeeds {
    identical(result.upcoming, sun_events(planned).filter(event => event.time >= now))
  }

  map = shade_view(day, night, now, view)
  FlightMap { map, upcoming: events.upcoming(sun_events(planned), now) }
}

// Returns what a view shows at the given time. The two pictures have to be the same size, and not
// empty, but they needn't be the screen's size.
pub fn shade_view(day: Picture, night: Picture, time: Moment, view: View) -> Picture
    fails PictureError {
  claim succeeds == view_shading.are_usable(day, night)
  claim if fails problem {
    problem == view_shading.problem_with(view.width * view.height, day, night, view)
  }

  claim if succeeds { result.width == view.width and result.height == view.height }
  claim if succeeds { view_shading.is_view(result.pixels, day, night, time, view) }

  view_shading.shade(day, night, time, view)
}

// Like `shade_view`, but draws over a frame that you already have, which is faster. The frame has
// to have as many pixels as the screen. A failure leaves it as it was.
pub fn shade_view_into(edit frame: [u32], day: Picture, night: Picture, time: Moment, view: View)
    fails PictureError {
  claim succeeds == (view_shading.are_usable(day, night) and frame.size == view.width * view.height)
  claim if fails problem {
    problem == view_shading.problem_with(frame.size, day, night, view)
  }

  claim if succeeds {
    view_shading.is_view(frame, day, night, time, view)
  } else {
    frame == old frame
  }

  view_shading.shade_into(edit frame, day, night, time, view)
}

// Returns the view of a whole flight, on a screen of the given size. It's centered on the path
// that's flown, which takes at most 80% of the width and the height if the span's limits allow.
pub fn flight_view(planned: Route, width: Int, height: Int) -> View fails ViewError {
  framing.flight_view(planned, width, height)
}

// Returns the sunrises and sunsets of the whole flight, in order.
pub fn sun_events(planned: Route) -> List<SunEvent> {
  claim events.alternates(result)
  claim route.are_events_of(result, planned)

  route.sun_events(planned)
}

// Returns the place where the sun is straight overhead.
pub fn sun_place(time: Moment) -> Place { sun.direction(time).place() }
