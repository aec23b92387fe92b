// A time to the picosecond, where a Moment only counts microseconds. With these, a flight that's
// squeezed into less than a microsecond keeps its proportions, and can be stretched again.

const picoseconds_per_microsecond = 1_000_000

pub type Lag = u32 where it < picoseconds_per_microsecond

// It's `lag` picoseconds after `moment`.
pub data Instant { moment: Moment, lag: Lag }

Instant is Ordered

pub fn Instant.new(moment: Moment) -> Instant { Instant { moment, lag: 0 } }

pub fn Instant.after(moment: Moment, picoseconds: Int) -> Instant {
  Instant {
    moment: moment + picoseconds / picoseconds_per_microsecond * 1us,
    lag: u32(picoseconds % picoseconds_per_microsecond),
  }
}

// Whether it's right on its `moment`.
pub fn Instant.is_whole(self) -> Bool { @lag == 0 }

pub fn Instant.picoseconds_since(self, earlier: Moment) -> i128 {
  i128((@moment - earlier).micros()) * picoseconds_per_microsecond + @lag
}

pub fn Instant.seconds_since(self, earlier: Instant) -> F64 {
  (@moment - earlier.moment).float_seconds() + F64(Int(@lag) - Int(earlier.lag)) * 1e-12
}
