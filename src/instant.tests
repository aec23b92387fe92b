const noon = Moment.from_seconds(1_813_579_200)

test "instants keep their picoseconds, and are ordered by them" (a: u32, b: u32) {
  (first, second) = (Instant.after(noon, a), Instant.after(noon, b))
  expect first.picoseconds_since(noon) == a
  expect (first < second) == (a < b)
  expect second.seconds_since(first).is_near(F64(Int(b) - Int(a)) * 1e-12, 1e-15)
}
