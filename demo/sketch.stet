// Draws rough day and night pictures of the world, to stand in for a seatback system's own.

import flightmap { Picture }
import random

// Each line of these files is a list of points such as "-74,41", with the longitude first.
const outlines_file: [u8] = embed "outlines.txt"
const cities_file: [u8] = embed "cities.txt"

const outlines = read_points(outlines_file)
const cities = read_points(cities_file).flat_map(line => line)

data Point { east: F64, north: F64 }

table Terrain | by_day: u32   | by_night: u32 {
  sea         | 0xff_1d_56_9c | 0xff_03_07_16
  forest      | 0xff_4c_84_46 | 0xff_0e_15_26
  desert      | 0xff_c6_b0_78 | 0xff_17_1b_2e
  ice         | 0xff_e8_ee_f4 | 0xff_1e_26_3c
}

fn read_points(file: [u8]) -> List<List<Point>> {
  file.utf8_lossy().lines().map(line => line.words().map(word => {
    (east, north) = word.cut(',')
    Point {
      east: east.to_float() else panic("a bad longitude"),
      north: north?.to_float() else panic("a bad latitude"),
    }
  }))
}

// Returns the day picture and the night picture.
pub fn world(width: Size, height: Size) -> (Picture, Picture) {
  ground = List.filled_by(width * height, at => terrain_at(Point {
    east: (F64(at % width) + 0.5) * 360.0 / F64(width) - 180.0,
    north: 90.0 - (F64(at / width) + 0.5) * 180.0 / F64(height),
  }))

  day = Picture { width, height, pixels: ground.map(terrain => terrain.by_day) }
  var night = Picture { width, height, pixels: ground.map(terrain => terrain.by_night) }
  var rng = random.new(1)
  for city in cities {
    for _ in 0..160 {
      spread = 9.0 * rng.float().powi(2)
      north = city.north + (rng.float() - 0.5) * spread
      at = pixel_at(night, north, city.east + (rng.float() - 0.5) * spread * 1.5)
      if ground[at] != :sea {
        night.pixels[at] = if spread < 2.0 { 0xff_ff_e6_a8 } else { 0xff_96_74_3c }
      }
    }
  }

  (day, night)
}

// Returns the index of the pixel that holds a place.
fn pixel_at(map: Picture, latitude: F64, longitude: F64) -> Int {
  row = ((90.0 - latitude) / 180.0 * F64(map.height)).to_int_clamped(0, map.height - 1)
  across = (longitude + 180.0).floor_mod(360.0) / 360.0
  row * map.width + (across * F64(map.width)).to_int_clamped(0, map.width - 1)
}

fn terrain_at(point: Point) -> Terrain {
  if not outlines.any(outline => encloses(outline, point)) { return :sea }

  // The wobble keeps the climates from having ruled edges.
  north =
    point.north + 2.0 * (point.east / 9.0).sin() + (point.east / 2.3 + point.north / 3.0).sin()
  is_greenland = -60.0 < point.east < -15.0 and point.north > 59.0
  if north > 70.0 or north < -58.0 or is_greenland { return :ice }
  if 15.0 < north < 35.0 and -20.0 < point.east < 72.0 + 3.0 * (north / 3.0).sin() {
    return :desert
  }

  if -31.0 < north < -19.0 and 110.0 < point.east < 144.0 + 2.0 * (north / 2.0).sin() {
    return :desert
  }

  :forest
}

// A point is inside if a line from it to the east crosses the outline an odd number of times.
fn encloses(outline: [Point], point: Point) -> Bool {
  var is_inside = false
  for at, a in outline {
    b = outline[(at + 1) % outline.size]
    if (a.north > point.north) == (b.north > point.north) { continue }
    crossing = a.east + (b.east - a.east) * (point.north - a.north) / (b.north - a.north)
    if point.east < crossing { is_inside = not is_inside }
  }

  is_inside
}
