// Maps positions in the plan to played time and back, through every change of speed and jump.

// How many times as fast as it was recorded a replay runs, such as 0.5 or 60.
pub type Speed = Decimal(6) where it > 0

// A distance into the plan, in millionths of a recorded microsecond. A microsecond at any Speed
// covers a whole number of those, so changes of speed add up without rounding.
pub type Position = i128

// A position that a replay has got to. The limit is the farthest jump, and then the longest
// Duration at the fastest Speed.
pub type Reached = Position where 0 <= it <= farthest

pub const farthest: Position = farthest_jump + (1 << 123)

// The farthest position that a replay can jump to, which is 2^100 recorded microseconds.
pub const farthest_jump: Position = (1 << 100) * 1_000_000

pub fn position_of(recorded: Duration) -> Position { i128(recorded.micros()) * 1_000_000 }

// The longest Duration, about 36,000 years, at which the language's own sums of time stop.
pub const end_of_time = (1 << 60) * 1us

// A stretch that's played at one speed, until the next leg begins.
type Leg { played: Duration, position: Reached, speed: Speed }
  claim @played >= 0s and @position <= farthest_jump + (@played.micros() << 63)

fn Leg.position_at(self, played: Duration) -> Reached {
  require played >= @played

  claim result <= farthest_jump + (played.micros() << 63)

  @position + i128((played - @played).micros()) * @speed.units
}

// This rounds up, so that nothing is early.
fn Leg.time_of(self, position: Position) -> Duration {
  if position <= @position { return @played }
  micros = (position - @position - 1) / @speed.units + 1
  if micros >= end_of_time.micros() { end_of_time } else { @played + Int(micros) * 1us }
}

pub type Tempo { legs: List<Leg> } where legs.size > 0
  claim @legs[0].played == 0s and @legs[0].position == 0
  claim every i, leg in @legs {
    every earlier in @legs[..i] {
      earlier.played <= leg.played
        and earlier.position <= leg.position
        and (earlier.played == leg.played or earlier.position < leg.position)
    }
  }
  claim every i in 1..@legs.size { is_ahead(@legs[i - 1], @legs[i].played, @legs[i].position) }

// Whether a position is where a leg has got to by a time, or beyond it.
spec fn is_ahead(leg: Leg, played: Duration, position: Int) -> Bool {
  position >= leg.position + (played.micros() - leg.played.micros()) * leg.speed.units
}

pub fn Tempo.new(speed: Speed) -> Tempo { Tempo { legs: [Leg { played: 0s, position: 0, speed }] } }

pub fn Tempo.speed(self) -> Speed { @current().speed }

pub fn Tempo.changed_at(self) -> Duration { @current().played }

fn Tempo.current(self) -> Leg { @legs[@legs.size - 1] }

pub fn Tempo.set_speed(edit self, speed: Speed, played: Duration) {
  require played >= @changed_at()

  claim @speed() == speed and @changed_at() == played
  claim @position_at(played) == (old self).position_at(played)

  // What has already been played doesn't move.
  claim every position: Position {
    if position <= @position_at(played) { @time_of(position) == (old self).time_of(position) }
  }

  @legs.push(Leg { played, position: @position_at(played), speed })
}

// Goes straight to a position, and on from there at the same speed.
pub fn Tempo.jump(edit self, to: Position, played: Duration) {
  require played >= @changed_at(), @position_at(played) <= to <= farthest_jump

  claim @speed() == (old self).speed() and @changed_at() == played and @position_at(played) == to

  // What has already been played doesn't move, and what's jumped over takes no time.
  spec from = (old self).position_at(played)
  claim every position: Position {
    if position <= from { @time_of(position) == (old self).time_of(position) }
  }

  claim every position: Position {
    if from <= position <= to { @time_of(position) == played }
  }

  @legs.push(Leg { played, position: to, speed: @speed() })
}

// Returns how far the replay has got by a time.
pub fn Tempo.position_at(self, played: Duration) -> Reached {
  require played >= @changed_at()

  @current().position_at(played)
}

// Returns when a position was first reached, or when it will be at the current speed.
pub fn Tempo.time_of(self, position: Position) -> Duration {
  count = @legs.partition_point(leg => leg.position < position)
  if count == 0 { return 0s }
  time = @legs[count - 1].time_of(position)

  // A position that a leg didn't get to was jumped over as the next began.
  if @legs.get(count) is some(next) { min(time, next.played) } else { time }
}

pub proof fn time_never_runs_backward(tempo: Tempo, earlier: Position, later: Position) {
  require earlier <= later

  claim 0s <= tempo.time_of(earlier) <= tempo.time_of(later)
}

// The two directions of the mapping agree.
pub proof fn reached_once_its_time_comes(tempo: Tempo, position: Position, played: Duration) {
  require tempo.changed_at() <= played < end_of_time

  claim (tempo.time_of(position) <= played) == (position <= tempo.position_at(played))
}

pub proof fn moves_at_its_speed(tempo: Tempo, from: Duration, to: Duration) {
  require tempo.changed_at() <= from <= to

  claim tempo.position_at(to) - tempo.position_at(from)
    == (to - from).micros() * tempo.speed().units
}
