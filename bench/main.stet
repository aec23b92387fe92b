// Times the shading at the sizes of real screens, beside the plain version and a bare copy.

import flightmap { Picture }
import ../src/plain
import ../test/samples { noise }

const start = Moment.from_seconds(1_799_400_000)

// Prints the best time of several frames. Each returns a pixel, so that its work can't be dropped.
fn report<E>(name: Str, frames: Int, draw: fn(Moment) -> u32 fails E) fails E {
  var best = 1h, checksum: u32 = 0
  for frame in 0..frames {
    began = Clock.monotonic()
    checksum ^= draw(start + 17m * frame)
    best = min(best, Clock.monotonic() - began)
  }

  milliseconds = (best.float_seconds() * 1000.0).to_fixed(2)
  Console.print("  {name.pad_end(10)} {milliseconds.pad_start(8)} ms  ({checksum.hex(8)})")
}

fn main() {
  for (width, height) in [(1920, 1080), (3840, 2160)] {
    (day, night) = (noise(width, height, 1), noise(width, height, 2))
    var frame = List.filled(width * height, u32(0))
    middle = frame.size / 2

    Console.print("{width} by {height}")
    report("plain", 3, time => plain.shade(day, night, time)[middle])
    report("shade", 50, time => flightmap.shade(day, night, time).pixels[middle])
    report("shade_into", 50, time => {
      flightmap.shade_into(edit frame, day, night, time)
      frame[middle]
    })

    report("a copy", 50, _ => {
      frame.copy_from(day.pixels)
      frame[middle]
    })
  }
}
