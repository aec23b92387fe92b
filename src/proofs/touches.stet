// Proves that rounding never moves a pixel's place out of that pixel.

part of views

proof fn column_is_within_half_a_turn(view: View, column: Int) {
  require 0 <= column < view.width

  claim view.offset_of(column, view.width).abs() <= 179.99
}

proof fn wrapping_is_undone(center: Longitude, east: F64) {
  require east.abs() <= 179.99

  claim globe.wrapped(center + east).abs() <= 180.0
  claim (globe.wrapped(globe.wrapped(center + east) - center) - east).abs() <= 1e-12
}

proof fn offset_is_found(view: View, index: Int, count: ScreenSide, offset: F64) {
  require 0 <= index < count,
    offset.abs() <= 182.0,
    (offset - view.offset_of(index, count)).abs() <= 1e-12

  claim view.index_at(offset, count) == index

  (pixels, half) = (F64(index) + 0.5 - F64(count) / 2.0, F64(count) / 2.0)
  prove pixels.abs() <= half - 0.49
  scaling_is_undone(pixels, offset, view.span, F64(view.width))
  scaling_keeps_order(pixels, half, view.span, F64(view.width))
  prove offset.abs() <= view.degrees_in(half) + edge_tolerance
  position = offset * F64(view.width) / view.span + half
  prove (position - F64(index) - 0.5).abs() <= 0.01
  prove position.to_int_clamped(0, count - 1) == index
}

proof fn scaling_is_undone(pixels: F64, offset: F64, span: Span, width: F64) {
  require pixels.abs() <= 8192.0, 1.0 <= width <= 16_384.0, offset.abs() <= 182.0
  require (offset - pixels * span / width).abs() <= 1e-12

  claim (offset * width / span - pixels).abs() <= 0.001

  prove (offset * width - pixels * span).abs() <= 1e-6
}

proof fn scaling_keeps_order(pixels: F64, half: F64, span: Span, width: F64) {
  require pixels.abs() <= half - 0.49, 0.0 <= half <= 8192.0, 1.0 <= width <= 16_384.0

  claim (pixels * span / width).abs() <= half * span / width
}
