// Checks that tuning hasn't changed a single pixel. The fingerprints are those of the first,
// untuned version. They have to be taken again if the colors or the solar model change on purpose.

import flightmap { Picture }
import ./samples { all_opaque, noise }

// Covers new maps and kept frames, at all hours and in every season.
fn fingerprint(width: Size, height: Size) -> u64 {
  var hash: u64 = 0, time = Moment.from_seconds(1_797_850_000)
  for gap in [1, 100, all_opaque] {
    (day, night) = (noise(width, height, 1, gap), noise(width, height, 2, gap))
    for _ in 0..8 {
      var frame = flightmap.shade(day, night, time).pixels
      for pixel in frame { hash = (hash.rotate_left(5) ^ u64(pixel)) *% 0x100_0000_01b3 }

      time += 22 * 24h + 19h + 13m
      flightmap.shade_into(edit frame, day, night, time)
      for pixel in frame { hash = (hash.rotate_left(5) ^ u64(pixel)) *% 0x100_0000_01b3 }
    }
  }

  hash
}

const expected: List<(Size, Size, u64)> = [
  (3840, 2160, 0x5d8a_46c8_0256_123e),
  (1920, 1080, 0xce05_8d4f_7671_f1d1),
  (1366, 767, 0x3ffc_48ee_3085_12f4),
  (1023, 511, 0x7c64_0bb5_52e0_e9b3),
  (360, 180, 0xd493_cd63_e2bc_0caa),
  (100_003, 3, 0xd932_ca87_5b96_caa0),
  (17, 5001, 0xafb1_678d_d84f_824f),
  (1, 70_001, 0xada0_ef52_340f_e8d1),
  (5, 3, 0x123b_f6d2_fecd_e649),
]

fn main() -> u8 {
  var status: u8 = 0
  for (width, height, wanted) in expected {
    found = fingerprint(width, height)
    if found != wanted {
      Log.line("the maps of {width} by {height} have changed, to 0x{found.hex(16)}")
      status = 1
    }
  }

  status
}
