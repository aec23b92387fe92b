import ./src/helpers { utc }

test "the sun is over the Bay of Bengal on a May morning in Europe" {
  place = sun_place(utc("2027-05-01 06:00"))
  expect place.latitude.is_near(15.0, 0.1) and place.longitude.is_near(89.3, 0.1)
}
