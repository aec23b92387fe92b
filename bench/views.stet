// Times views, from the whole world to a close zoom, and from coarse pictures to very fine ones.

import flightmap { Picture, View }
import ../src/plain
import ../test/samples { all_opaque, noise }

const start = Moment.from_seconds(1_813_564_800)

// Prints the mean time of a frame, over a whole day. Each returns a pixel, so that its work can't
// be dropped.
fn report<E>(name: Str, frames: Int, draw: fn(Moment) -> u32 fails E) fails E {
  began = Clock.monotonic()
  var checksum: u32 = 0
  for frame in 0..frames { checksum +%= draw(start + 24h * frame / frames) }

  mean = (Clock.monotonic() - began).float_seconds() * 1000.0 / F64(frames)
  Console.print("  {name.pad_end(16)} {mean.to_fixed(2).pad_start(8)} ms  ({checksum.hex(8)})")
}

fn main() {
  for picture_width in [1024, 4096, 16_384] {
    day = noise(picture_width, picture_width / 2, 1, all_opaque)
    night = noise(picture_width, picture_width / 2, 2, all_opaque)
    for (width, span) in [(1920, 360.0), (1920, 120.0), (1920, 5.0), (3840, 120.0)] {
      view = View(width, width * 9 / 16, 40.0, 180.0, span)
      var frame = List.filled(view.width * view.height, u32(0))
      middle = frame.size / 2

      Console.print("{width} by {view.height} across {span}°, from pictures {picture_width} wide")
      report("plain", 2, time => plain.shade_view(day, night, time, view)[middle])
      report("shade_view", 200, time => flightmap.shade_view(day, night, time, view).pixels[middle])
      report("shade_view_into", 200, time => {
        flightmap.shade_view_into(edit frame, day, night, time, view)
        frame[middle]
      })
    }
  }
}
