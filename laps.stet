// Lays the laps of a looped recording end to end.

import ./tempo { Position, position_of }

pub type LapCount = Int where it >= 1
pub type Repeat = times(LapCount) | endless

// More recorded microseconds than the fastest speed can cover in the longest Duration. No replay
// gets this far, so positions stop growing here instead of overflowing.
const out_of_reach: i128 = 1 << 104

// `period` is the time from the start of one lap to the start of the next, including `gap`.
pub data Laps { repeat: Repeat, period: Duration, gap: Duration } where 0s <= gap <= period

pub fn Laps.has(self, lap: Size) -> Bool {
  match @repeat {
    :times(count) => lap < count
    :endless => true
  }
}

pub fn Laps.position(self, lap: Size, offset: Duration) -> Position {
  min(i128(lap) * @period.micros() + offset.micros(), out_of_reach) * position_of(1us)
}

pub proof fn positions_never_run_backward(
  laps: Laps,
  lap: Size,
  offset: Duration,
  later_lap: Size,
  later_offset: Duration,
) {
  require 0s <= offset <= laps.period, 0s <= later_offset
  require lap < later_lap or (lap == later_lap and offset <= later_offset)

  claim laps.position(lap, offset) <= laps.position(later_lap, later_offset)
}
