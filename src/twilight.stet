// The colors of twilight.
//
// Each stop says how a pixel is mixed when the sun is at one height. Between two stops the mix
// changes evenly with the sine of that height, which is much cheaper to find than the angle.

// Each channel of a pixel is `day picture * day + night picture * night + glow`, up to 255.
pub data Stop {
  degrees: F64,
  day: [F64; 3],  // Red, green and blue. Keeping more of the red warms the land.
  night: F64,
  glow: [F64; 3],  // In color levels. This is what warms the sea, which has no red to keep.
}

// From the lowest sun to the highest. The first is the night picture, and the last the day picture.
pub const stops = [
  Stop { degrees: -18.0, day: [0.0, 0.0, 0.0], night: 1.0, glow: [0.0, 0.0, 0.0] },
  // Nautical twilight is deep blue, and the city lights are fully on.
  Stop { degrees: -12.0, day: [0.04, 0.04, 0.07], night: 1.0, glow: [5.0, 4.0, 16.0] },
  // Civil twilight goes from violet to rose as the lights fade.
  Stop { degrees: -6.0, day: [0.16, 0.12, 0.18], night: 0.85, glow: [36.0, 13.0, 36.0] },
  Stop { degrees: -3.0, day: [0.32, 0.21, 0.22], night: 0.5, glow: [84.0, 28.0, 34.0] },
  // Sunrise and sunset are orange, and the golden hour follows.
  Stop { degrees: 0.0, day: [0.58, 0.4, 0.32], night: 0.1, glow: [112.0, 48.0, 24.0] },
  Stop { degrees: 3.0, day: [0.8, 0.66, 0.62], night: 0.0, glow: [72.0, 34.0, 18.0] },
  Stop { degrees: 6.0, day: [1.0, 1.0, 1.0], night: 0.0, glow: [0.0, 0.0, 0.0] },
]

pub fn Stop.sine(self) -> F64 { @degrees.to_radians().sin() }
