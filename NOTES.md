# Notes

## Open questions about the spec
None.

## Rules that must always hold
1. On the whole map and in every view, a pixel is exactly the day picture's in full daylight, exactly
   the night picture's in full night, and never more than one color level from the plain version.
2. I'm told of every sunrise and sunset on my flight, except perhaps a pair that's under a second
   apart, and of none that doesn't happen. They alternate, in order of time, even across the date line.
3. If I look out of the side that I'm told, the sun is on that side. I'm told none just when the two
   waypoints are under 100 meters apart.
4. A plan with repeated times tells me just what the same plan would without its skipped waypoints.
5. A route is accepted only if it has no fault, and so never lasts over 48 hours. A refusal names a
   fault that it really has, by my own numbering.
6. Any position that a route accepts can be marked without a panic. If I touch a pixel and mark its
   place, the marker lands on that pixel.
7. The view of my whole flight has the aircraft on the screen from departure to arrival.
8. With a new arrival time, the flight leaves when it did, and lands at the same airport at exactly the
   time that I gave. The aircraft never jumps: at every time up to now, it's within a meter of where
   it was.
9. A program that uses the package can be released.

## Other rules that a user would notice

### Maps
- A pixel of the whole map is shaded for the place at its center.
- In twilight, alpha fades from the day picture's to the night picture's. A color that would be
  brighter than 255 stays at 255.
- Without a view, a picture with no pixels gives a map with no pixels.

### Routes
- A bad position is refused even at a waypoint that would be skipped.
- The error for two waypoints that are opposite each other names the second.
- A route with fewer than two different times is refused for having too few waypoints.
- A route that's too long is refused at once, however far off its dates are.
- A new arrival rounds the times in between down to a picosecond, so even a flight that's squeezed
  into a microsecond keeps its whole path and its view, and can be stretched back.
- The aircraft doesn't move between waypoints that are within about 6 mm of each other.

### Sunrises and sunsets
- The horizon is at sea level, with no mountains or clouds. Below sea level it doesn't dip.
- An event's time is within a second after the model's sun crosses the horizon. A sun that's already
  up at departure isn't reported as a sunrise. The seconds are counted afresh from each waypoint, and
  from where a new arrival took effect.
- A sun that's exactly ahead or behind is reported on the right.
- Rounding may decide whether waypoints that are right at 100 meters apart have a window.
- An event right at a waypoint has the window of the leg that ends there.

### Views
- A place on the border between two of a view's pixels is in the one to the right or below, give or
  take rounding. At a span of 360°, the meridian that's on both edges may be at either.
- A place within a billionth of a degree of the screen's edge is on the screen, so that rounding
  can't lose one that's right on it.
- In a view that's taller than the world, a place within half a pixel of a pole may be in a pixel
  that's transparent, and has no place of its own.
- A path that's exactly as tall as the screen at 360° is accepted, and one that's exactly 0.1° from a
  pole gets a span of 360°.

### Several faults at once
- The error for a route, a new arrival or a view may name any one of its faults, with two exceptions.
  Once the flight has landed, a new arrival is refused for that. A screen of a bad size is refused for
  that, and never for the flight's height.
