// Lays the laps of a looped recording end to end.

import ./tempo { Position, Reached, farthest, position_of }

pub type LapCount = Int where it >= 1
pub type Repeat = times(LapCount) | endless

// More recorded microseconds than a skip and the longest Duration at the fastest speed can cover.
// No replay gets this far, so positions stop growing here instead of overflowing.
const out_of_reach: i128 = 1 << 104

// A lap takes `length`, and the next begins `gap` later. Their sum may be too long for a Duration.
pub data Laps { repeat: Repeat, length: Duration, gap: Duration } where length >= 0s and gap >= 0s

pub fn Laps.has(self, lap: Size) -> Bool {
  match @repeat {
    :times(count) => lap < count
    :endless => true
  }
}

pub fn Laps.position(self, lap: Size, offset: Duration) -> Position {
  spec micros = lap * (@length.micros() + @gap.micros()) + offset.micros()
  claim result == micros * 1_000_000 or farthest < result < micros * 1_000_000

  period = @length.micros() + @gap.micros()
  min(i128(lap) * period + offset.micros(), out_of_reach) * position_of(1us)
}

// Returns the latest lap that has begun by a position, and the offset that it has got to.
pub fn Laps.locate(self, reached: Reached) -> (Size, Duration) {
  claim @has(result.0) and 0s <= result.1 <= @length and @position(result.0, result.1) <= reached
  claim every lap: Size {
    every offset: Duration {
      if @has(lap) and 0s <= offset <= @length and @position(lap, offset) <= reached {
        lap < result.0 or (lap == result.0 and offset <= result.1)
      }
    }
  }

  micros = reached / position_of(1us)
  period = @length.micros() + @gap.micros()
  last = if @repeat is :times(count) { min(count - 1, Size.largest()) } else { Size.largest() }
  lap = if micros >= i128(last) * period { last } else { Int(micros / period) }
  (lap, Int(min(micros - i128(lap) * period, @length.micros())) * 1us)
}

pub proof fn positions_never_run_backward(
  laps: Laps,
  lap: Size,
  offset: Duration,
  later_lap: Size,
  later_offset: Duration,
) {
  require 0s <= offset <= laps.length, 0s <= later_offset
  require lap < later_lap or (lap == later_lap and offset <= later_offset)

  claim laps.position(lap, offset) <= laps.position(later_lap, later_offset)
}
