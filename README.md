# flightmap

Shades a seatback world map with daylight, twilight and city lights, and tells passengers when and on
which side the sun will appear.
