import ./helpers { utc }

test "the sun is over the equator or a tropic at the published equinoxes and solstices" {
  (time, latitude) = each(
    ("2000-03-20 07:35", 0.0),
    ("2024-03-20 03:06", 0.0),
    ("2024-06-20 20:51", 23.44),
    ("2024-09-22 12:44", 0.0),
    ("2024-12-21 09:20", -23.44),
    ("2027-03-20 20:25", 0.0),
  )

  expect direction(utc(time)).place().latitude.is_near(latitude, 0.01)
}

// These are examples 25.a and 28.a in Meeus, Astronomical Algorithms: a declination of -7.785°, and
// a sundial that's 13 min 42.6 s fast.
test "the sun is where a textbook puts it" {
  place = direction(utc("1992-10-13 00:00")).place()
  expect place.latitude.is_near(-7.785, 0.01)
  expect place.longitude.is_near(180.0 - 13.71 / 4.0, 0.01)
}

test "a sundial is 14.2 minutes slow in February, and 16.4 fast in November" {
  expect direction(utc("2027-02-11 12:00")).place().longitude.is_near(14.2 / 4.0, 0.03)
  expect direction(utc("2027-11-03 12:00")).place().longitude.is_near(-16.4 / 4.0, 0.03)
}

test "the sun is 62° high over London at midsummer noon, and 15° down at midnight" {
  london = globe.up_at(51.5, 0.0)
  expect height(london, utc("2027-06-21 12:02")).is_near(61.94, 0.02)
  expect height(london, utc("2027-06-21 00:02")).is_near(-15.06, 0.02)
}

test "the sun stays near the tropics at any time at all" (time: Moment) {
  expect direction(time).length().is_near(1.0, 1e-12)
  expect direction(time).is_in_range()
  expect direction(time).place().latitude.abs() < 26.5
}

fn sine(degrees: F64) -> F64 { degrees.to_radians().sin() }

fn cosine(degrees: F64) -> F64 { degrees.to_radians().cos() }

// Newcomb's theory of the sun, after Meeus. Unlike the package's model, it has the pull of the Moon
// and the planets, and the nodding of the Earth's axis. Angles are in degrees.
fn finer_direction(time: Moment) -> Vector {
  days = (time - utc("1899-12-31 12:00")).float_seconds() / 86_400.0
  centuries = (days + 60.0 / 86_400.0) / 36_525.0  // The orbit's clock is about a minute ahead.

  anomaly = 358.47583 + 35_999.04975 * centuries
  on_ellipse = 279.69668
    + 36_000.76892 * centuries
    + 0.0003025 * centuries.powi(2)
    + (1.91946 - 0.004789 * centuries) * sine(anomaly)
    + (0.020094 - 0.0001 * centuries) * sine(2.0 * anomaly)
    + 0.000293 * sine(3.0 * anomaly)
  pull = 0.00134 * cosine(153.23 + 22_518.7541 * centuries)
    + 0.00154 * cosine(216.57 + 45_037.5082 * centuries)
    + 0.002 * cosine(312.69 + 32_964.3577 * centuries)
    + 0.00179 * sine(350.74 + 445_267.1142 * centuries)
    + 0.00178 * sine(231.19 + 20.2 * centuries)

  lunar_node = 259.18 - 1934.142 * centuries
  (nutation, aberration) = (-0.00479 * sine(lunar_node), -0.00569)
  longitude = on_ellipse + pull + nutation + aberration
  tilt = 23.452294 - 0.0130125 * centuries + 0.00256 * cosine(lunar_node)

  declination = (sine(tilt) * sine(longitude)).asin().to_degrees()
  right_ascension = (cosine(tilt) * sine(longitude)).atan2(cosine(longitude)).to_degrees()
  sidereal_time = 279.690983 + 360.9856473354 * days + 0.000387 * centuries.powi(2)
  globe.up_at(declination, right_ascension - sidereal_time - nutation * cosine(tilt))
}

test "the finer model has the textbook's declination, to a thousandth of a degree" {
  // Example 25.b gives -7° 47' 01.74", at midnight on the orbit's clock.
  expect finer_direction(utc("1992-10-12 23:59")).place().latitude.is_near(-7.78382, 0.001)
}

test "the sun is within about 0.01° of the finer model's, all the way from 1950 to 2050" {
  var time = utc("1950-01-01 00:00")
  while time < utc("2051-01-01 00:00") {
    expect direction(time).angle_to(finer_direction(time)).to_degrees() < 0.011
    time += 79h
  }
}
