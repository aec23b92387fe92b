# Notes

## Open questions about the spec
- **Where do "full daylight" and "full night" begin?** We chose a sun at least 6° above the horizon
  (the end of the golden hour), and at least 18° below it (the end of astronomical twilight).
- **Do the "expected" sunrises and sunsets include those already past?** We chose no: the map comes
  with those from the given time on. The whole flight's list has a call of its own.
- **Is a sunrise the one seen from the cabin, or from the ground below?** We chose the cabin, where
  it comes about a quarter of an hour earlier. The map shows the light on the ground.
- **Which window is it while the aircraft is parked or holding?** The spec asks for a side for each
  event, but two waypoints at one place give no heading, so we report no window. The alternative is
  to keep the heading of the leg before, which may name the wrong side.
- **Should the air bend the light more when it's seen from a height?** We use the bending at sea
  level, and the horizon's geometric dip. The almanacs' rule, of 2.12' times the root of the height
  in meters, would move a sunrise or sunset at 11,000 m by about 100 seconds, and one in ten by over
  200.
- **Should a route that lasts for years be refused?** We accept it, and `render` searches all of it
  in every frame. That takes about half a second if the departure was left at 1970, and a minute and
  450 MB if the arrival is in 9999. The alternative is a longest flight, and an error beyond it.
- **May two waypoints have the same time?** We refuse the route, though a plan that's timed in whole
  minutes could have such a pair. The alternative is to skip one of them.
- **Does a glimpse of the sun, or a loss of it, count if it lasts under a second?** We look once a
  second, so both of its events may be left out. Finding them would take a finer search.

## Rules that must always hold
1. Where it's full daylight, the map is exactly the day picture.
2. Where it's full night, the map is exactly the night picture.
3. The fast shading is never more than one color level from the plain version.
4. Sunrises and sunsets alternate, in order of time, even across the date line.
5. I'm told of every sunrise and sunset on my flight, except perhaps a pair that's under a second
   apart, and of none that doesn't happen.
6. If I look out of the side that I'm told, the sun is on that side.

## Other rules that a user would notice
- A pixel is shaded for the place at its center.
- In twilight, alpha fades from the day picture's to the night picture's. A color that would be
  brighter than 255 stays at 255.
- A picture with no pixels gives a map with no pixels.
- Any finite longitude is accepted, so 190 is the same as -170. Longitudes that are returned are
  from -180 to 180.
- A route is refused if a latitude is beyond a pole, a number isn't finite, or two waypoints in a row
  are exactly opposite each other on the Earth. The error gives the waypoint's index.
- Waypoints that are within about 6 mm of each other are at one place.
- The horizon is at sea level, with no mountains or clouds. Below sea level it doesn't dip.
- An event's time is within a second after the model's sun crosses the horizon. A sun that's already
  up at departure isn't reported as a sunrise.
- A sun that's exactly ahead or behind is reported on the right.
- An event right at a waypoint has the window of the leg that ends there.
