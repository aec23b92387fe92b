// Places on the Earth, which is taken to be a sphere.
//
// Geometry is done on vectors, which have no seam at the date line and nothing special at a pole.

// Degrees north of the equator.
pub type Latitude = F64 where -90.0 <= it <= 90.0

// Degrees east of Greenwich.
pub type Longitude = F64 where -180.0 <= it <= 180.0

pub data Place { latitude: Latitude, longitude: Longitude }

pub const earth_radius = 6_371_000.0  // In meters.

// Brings degrees east into the range from -180 to 180, from up to a turn outside it.
pub fn wrapped(east: F64) -> F64 {
  if east > 180.0 { east - 360.0 } else if east < -180.0 { east + 360.0 } else { east }
}

// Like `wrapped`, but from any number of turns outside it.
pub fn unwound(east: F64) -> F64 {
  if -180.0 <= east <= 180.0 { east } else { wrapped(east.floor_mod(360.0)) }
}

// From the Earth's center, x points to 0°N 0°E, y to 0°N 90°E, and z to the North Pole.
pub data Vector { x: F64, y: F64, z: F64 }

// Returns the unit vector that points straight up at a latitude and longitude, given in degrees.
pub fn up_at(latitude: F64, longitude: F64) -> Vector {
  north = latitude.to_radians()
  east = longitude.to_radians()
  Vector { x: north.cos() * east.cos(), y: north.cos() * east.sin(), z: north.sin() }
}

// Returns the place that a vector points to.
pub fn Vector.place(self) -> Place {
  Place { latitude: @z.atan2(@x.hypot(@y)).to_degrees(), longitude: @y.atan2(@x).to_degrees() }
}

// This is true of any unit vector, with room for rounding. The prover can't follow `sin` and `cos`,
// so the claim about windows has it as a condition.
pub fn Vector.is_in_range(self) -> Bool {
  @x.abs() <= 1.01 and @y.abs() <= 1.01 and @z.abs() <= 1.01
}

pub fn Vector.dot(self, other: Vector) -> F64 { @x * other.x + @y * other.y + @z * other.z }

pub fn Vector.cross(self, other: Vector) -> Vector {
  Vector {
    x: @y * other.z - @z * other.y,
    y: @z * other.x - @x * other.z,
    z: @x * other.y - @y * other.x,
  }
}

pub fn Vector.length(self) -> F64 { @dot(self).sqrt() }

// Returns the angle between two vectors, in radians. Unlike an arccosine, this stays accurate when
// they're nearly parallel.
pub fn Vector.angle_to(self, other: Vector) -> F64 { @cross(other).length().atan2(@dot(other)) }

pub fn Vector.plus(self, other: Vector) -> Vector {
  Vector { x: @x + other.x, y: @y + other.y, z: @z + other.z }
}

pub fn Vector.times(self, factor: F64) -> Vector {
  Vector { x: @x * factor, y: @y * factor, z: @z * factor }
}
