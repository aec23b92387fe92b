// Shades a seatback world map with daylight, twilight and city lights, and tells passengers when
// and on which side the sun will appear.

pub module

import ./src/globe
import ./src/sun

pub type Longitude = globe.Longitude

pub type Latitude = globe.Latitude

pub type Place = globe.Place

// Returns the place where the sun is straight overhead.
pub fn sun_place(time: Moment) -> Place { sun.direction(time).place() }
