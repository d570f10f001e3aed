// One session's progress through its events. It knows nothing of the other sessions, or of speed.

import ./laps { Laps }
import ./plan { Steps, fit_in_a_lap }
import ./tempo { Position, Reached, farthest, position_of }

// Where an event belongs in the original plan, and where it's due in the slipped one.
pub data Turn { planned: Position, due: Position } where 0 <= planned <= due

pub type Session {
  pub readonly steps: Frozen<Steps>,
  pub readonly laps: Laps,
  pub readonly lap: Size = 0,

  // For each event that this lap has released, how far the replay had got when its response came.
  pub readonly responses: List<Reached?> = [],

  // The turn of the event that was released last.
  pub readonly last: Turn? = none,
}
  claim @steps.is_empty() or @responses.size < @steps.size
  claim fit_in_a_lap(@steps.value, @laps.length)
  claim if @last is some(last) { last.due <= farthest }

  // It never goes beyond the end of the last lap.
  claim if @laps.repeat is :times(count) {
    @lap < count or (@lap == count and @responses.size == 0)
  }

pub fn Session.new(take steps: Frozen<Steps>, laps: Laps) -> Session {
  proved require fit_in_a_lap(steps.value, laps.length)

  Session { steps, laps }
}

// Returns the index of the next event.
pub fn Session.index(self) -> Size { @responses.size }

// Returns how many events have been released, in all laps.
pub fn Session.released(self) -> Int {
  Int.of(i128(@lap) * @steps.size + @index()) else count_overflowed()
}

// It takes 2^56 releases to get here, which is 2,000 years at one a microsecond.
pub fn count_overflowed() -> never { panic("a session has released too many events to count") }

pub fn Session.is_finished(self) -> Bool { @steps.is_empty() or not @laps.has(@lap) }

pub fn Session.has_released(self, lap: Size, index: Size) -> Bool {
  index < @steps.size and (lap < @lap or (lap == @lap and index < @index()))
}

// Returns the next event's turn, or none if the session is finished or waiting for a response.
pub fn Session.turn(self) -> Turn? {
  claim (result is none) == (@is_finished() or @lacks_response())
  claim if result is some(turn) { @allows(turn.due) }

  @turn_supposing(none)
}

// The same, but a response that's still missing is supposed to come at `supposed`.
pub fn Session.turn_supposing(self, supposed: Reached?) -> Turn? {
  if @is_finished() { return none }
  step = @steps[@index()]
  planned = @laps.position(@lap, step.offset)
  var due = planned
  if @last is some(last) {
    // A response is what spaces out a dependent event. Any other keeps its distance from the last.
    spacing = if step.dependency is not none {
      0
    } else if @index() == 0 {
      position_of(@laps.gap)
    } else {
      planned - last.planned
    }

    due = max(due, last.due + spacing)
  }

  if step.dependency is some(on) {
    response = try (@responses[on.request] else supposed)
    due = max(due, response + position_of(on.think))
  }

  Turn { planned, due }
}

// Moves past the next event, and returns its turn.
pub fn Session.release(edit self) -> Turn {
  require @turn() is some(next) and next.due <= farthest

  claim result == (old self).turn() and @last == result
  claim @follows(old self)

  turn = @turn() else never
  @last = turn
  @responses.push(none)
  if @responses.size == @steps.size {
    @lap = Size.of(@lap + 1) else count_overflowed()
    @responses.clear()
  }

  turn
}

// Only an event's first response counts, and nothing waits for one from an earlier lap.
pub fn Session.respond(edit self, lap: Size, index: Size, reached: Reached) {
  require @has_released(lap, index)

  claim identical(self, Session { ..old self, responses: @responses })
    and @index() == (old self).index()
  claim every i, response in old @responses {
    @responses[i]
      == if i == index and lap == @lap and response is none { some(reached) } else { response }
  }

  claim if (old self).turn() is not none { @turn() == (old self).turn() }

  if lap == @lap and @responses[index] is none { @responses[index] = reached }
}

// The rest is only for claims.

spec fn Session.lacks_response(self) -> Bool {
  @steps.get(@responses.size) is some(step)
    and step.dependency is some(on)
    and not (@responses.get(on.request) is some(some(_)))
}

// Whether the next event may go at a position: the original plan has reached it, and if it waits
// for a response, then that came at least its think time ago.
pub spec fn Session.allows(self, position: Position) -> Bool {
  step = @steps.get(@responses.size) else return false
  on = step.dependency else return @laps.position(@lap, step.offset) <= position
  @laps.position(@lap, step.offset) <= position
    and @responses.get(on.request) is some(some(response))
    and response + on.think.micros() * 1_000_000 <= position
}

// Whether this session is exactly one event on from `before`, and has no response to that event.
pub spec fn Session.follows(self, before: Session) -> Bool {
  identical(@steps, before.steps)
    and @laps == before.laps
    and if before.responses.size + 1 < @steps.size {
      @lap == before.lap and @responses == before.responses + [none]
    } else {
      @lap == before.lap + 1 and @responses.size == 0
    }
}
