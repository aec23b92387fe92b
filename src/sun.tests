import ./helpers { utc }

test "the sun is over the equator or a tropic at the published equinoxes and solstices" {
  (time, latitude) = each(
    ("2000-03-20 07:35", 0.0),
    ("2024-03-20 03:06", 0.0),
    ("2024-06-20 20:51", 23.44),
    ("2024-09-22 12:44", 0.0),
    ("2024-12-21 09:20", -23.44),
    ("2027-03-20 20:25", 0.0),
  )

  expect direction(utc(time)).place().latitude.is_near(latitude, 0.01)
}

// These are examples 25.a and 28.a in Meeus, Astronomical Algorithms: a declination of -7.785°, and
// a sundial that's 13 min 42.6 s fast.
test "the sun is where a textbook puts it" {
  place = direction(utc("1992-10-13 00:00")).place()
  expect place.latitude.is_near(-7.785, 0.01)
  expect place.longitude.is_near(180.0 - 13.71 / 4.0, 0.01)
}

test "a sundial is 14.2 minutes slow in February, and 16.4 fast in November" {
  expect direction(utc("2027-02-11 12:00")).place().longitude.is_near(14.2 / 4.0, 0.03)
  expect direction(utc("2027-11-03 12:00")).place().longitude.is_near(-16.4 / 4.0, 0.03)
}

test "the sun is 62° high over London at midsummer noon, and 15° down at midnight" {
  london = globe.up_at(51.5, 0.0)
  expect height(london, utc("2027-06-21 12:02")).is_near(61.94, 0.02)
  expect height(london, utc("2027-06-21 00:02")).is_near(-15.06, 0.02)
}

test "the sun stays near the tropics at any time at all" (time: Moment) {
  expect direction(time).length().is_near(1.0, 1e-12)
  expect direction(time).is_in_range()
  expect direction(time).place().latitude.abs() < 26.5
}
