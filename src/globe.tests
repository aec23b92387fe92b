test "a place survives the trip to a vector and back" {
  latitude = each(-89.0, -33.9, 0.0, 51.5)
  longitude = each(-179.9, -90.0, 0.0, 151.2)
  place = up_at(latitude, longitude).place()
  expect place.latitude.is_near(latitude, 1e-9) and place.longitude.is_near(longitude, 1e-9)
}

test "the poles and the date line give places that are in range" {
  expect Vector { x: 0.0, y: 0.0, z: 1.0 }.place().latitude == 90.0
  expect Vector { x: 0.0, y: 0.0, z: -1.0 }.place().latitude == -90.0
  expect Vector { x: -1.0, y: 0.0, z: 0.0 }.place().longitude == 180.0
  expect Vector { x: -1.0, y: -0.0, z: 0.0 }.place().longitude == -180.0
}

test "places on either side of the date line are close together" {
  expect up_at(0.0, 179.0).angle_to(up_at(0.0, -179.0)).to_degrees().is_near(2.0, 1e-9)
}
