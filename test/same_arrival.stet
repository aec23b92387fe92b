// Checks that a built program can pass the same estimate 20,000 times in under a second.

import ./samples { pacific, takeoff }

fn main() -> u8 {
  var route = pacific()

  began = Clock.monotonic()
  for call in 0..=20_000 {
    route = route.with_arrival(takeoff + 30m + call * 250ms, takeoff + 9h + 30m)
    if Clock.monotonic() - began >= 1s {
      Log.line("only {call} calls were made in a second")
      return 1
    }
  }

  0
}
