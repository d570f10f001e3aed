// One session's progress through its events. It knows nothing of the other sessions, or of speed.

import ./laps { Laps }
import ./plan { Steps, fit_in_a_lap }
import ./tempo { Position, Reached, farthest, position_of }

// Where an event belongs in the original plan, and where it's due in the slipped one.
pub data Turn { planned: Position, due: Position } where 0 <= planned <= due

pub type Session {
  pub readonly steps: Frozen<Steps>,
  pub readonly laps: Laps,
  pub readonly lap: Size = 0,

  // For each event that this lap has released, how far the replay had got when its response came.
  pub readonly responses: List<Reached?> = [],

  // The turn of the event that was released last.
  pub readonly last: Turn? = none,
}
  claim @steps.is_empty() or @responses.size < @steps.size
  claim fit_in_a_lap(@steps.value, @laps.length)
  claim @last?.planned == @previous_place()
  claim if @last is some(last) { last.due <= farthest }

  // It never goes beyond the end of the last lap.
  claim if @laps.repeat is :times(count) {
    @lap < count or (@lap == count and @responses.size == 0)
  }

pub fn Session.new(take steps: Frozen<Steps>, laps: Laps) -> Session {
  proved require fit_in_a_lap(steps.value, laps.length)

  Session { steps, laps }
}

// Returns the index of the next event.
pub fn Session.index(self) -> Size { @responses.size }

// Returns how many events have been released, in all laps.
pub fn Session.released(self) -> Int {
  Int.of(i128(@lap) * @steps.size + @index()) else count_overflowed()
}

// It takes 2^56 releases to get here, which is 2,000 years at one a microsecond.
pub fn count_overflowed() -> never { panic("a session has released too many events to count") }

pub fn Session.is_finished(self) -> Bool { @steps.is_empty() or not @laps.has(@lap) }

pub fn Session.has_released(self, lap: Size, index: Size) -> Bool {
  index < @steps.size and (lap < @lap or (lap == @lap and index < @index()))
}

// Returns the next event's turn, or none if the session is finished or waiting for a response.
pub fn Session.turn(self) -> Turn? {
  claim (result is none) == (@is_finished() or @lacks_response())
  claim if result is some(turn) { @allows(turn.due) }
  claim if result is some(turn) { @is_first_chance(turn.due) }
  claim if result is some(turn) { @explains_slip(turn) }

  @turn_supposing(none)
}

// The same, but a response that's still missing is supposed to come at `supposed`.
pub fn Session.turn_supposing(self, supposed: Reached?) -> Turn? {
  if @is_finished() { return none }
  step = @steps[@index()]
  planned = @laps.position(@lap, step.offset)
  var due = planned
  if @last is some(last) {
    // A response is what spaces out a dependent event. Any other keeps its distance from the last.
    spacing = if step.dependency is not none {
      0
    } else if @index() == 0 {
      position_of(@laps.gap)
    } else {
      planned - last.planned
    }

    due = max(due, last.due + spacing)
  }

  if step.dependency is some(on) {
    response = try (@responses[on.request] else supposed)
    due = max(due, response + position_of(on.think))
  }

  Turn { planned, due }
}

// Moves past the next event, and returns its turn.
pub fn Session.release(edit self) -> Turn {
  require @turn() is some(next) and next.due <= farthest

  claim result == (old self).turn() and @last == result
  claim @follows(old self)

  turn = @turn() else never
  @last = turn
  @responses.push(none)
  if @responses.size == @steps.size {
    @lap = Size.of(@lap + 1) else count_overflowed()
    @responses.clear()
  }

  turn
}

// Only an event's first response counts, and nothing waits for one from an earlier lap.
pub fn Session.respond(edit self, lap: Size, index: Size, reached: Reached) {
  require @has_released(lap, index)

  claim identical(self, Session { ..old self, responses: @responses })
    and @index() == (old self).index()
  claim every i, response in old @responses {
    @responses[i]
      == if i == index and lap == @lap and response is none { some(reached) } else { response }
  }

  claim if (old self).turn() is not none { @turn() == (old self).turn() }
  claim if @turn() is not none { @turn() == (old self).turn_supposing(reached) }

  if lap == @lap and @responses[index] is none { @responses[index] = reached }
}

// The rest is only for claims.

spec fn Session.lacks_response(self) -> Bool {
  @steps.get(@responses.size) is some(step)
    and step.dependency is some(on)
    and not (@responses.get(on.request) is some(some(_)))
}

// Whether the next event may go at a position: the original plan has reached it, and if it waits
// for a response, then that came at least its think time ago.
pub spec fn Session.allows(self, position: Position) -> Bool {
  step = @steps.get(@responses.size) else return false
  on = step.dependency else return @laps.position(@lap, step.offset) <= position
  @laps.position(@lap, step.offset) <= position
    and @responses.get(on.request) is some(some(response))
    and response + on.think.micros() * 1_000_000 <= position
}

// Whether this session is exactly one event on from `before`, and has no response to that event.
pub spec fn Session.follows(self, before: Session) -> Bool {
  identical(@steps, before.steps)
    and @laps == before.laps
    and if before.responses.size + 1 < @steps.size {
      @lap == before.lap and @responses == before.responses + [none]
    } else {
      @lap == before.lap + 1 and @responses.size == 0
    }
}

// Where the original plan has the event before the next one, if there is one.
spec fn Session.previous_place(self) -> Position? {
  if @responses.size > 0 {
    return @laps.position(@lap, (try @steps.get(@responses.size - 1)).offset)
  }

  if @lap == 0 { none } else { @laps.position(@lap - 1, (try @steps.last()).offset) }
}

// Whether a position is far enough from the last event's turn: `lap_gap` at the start of a lap, and
// the plan's own distance for an event that isn't marked.
spec fn Session.leaves_room(self, position: Int) -> Bool {
  last = @last else return true
  step = @steps.get(@responses.size) else return false
  room = match @steps.get(@responses.size - 1) {
    none => @laps.gap
    some(previous) => if step.dependency is none { step.offset - previous.offset } else { 0s }
  }

  last.due + room.micros() * 1_000_000 <= position
}

// Whether the rules let the next event go at this position, and at none before it.
pub spec fn Session.is_first_chance(self, due: Position) -> Bool {
  every position: Position {
    (@allows(position) and @leaves_room(position)) == (position >= due)
  }
}

// How long after its recorded place the response that the next event waits for came, if it did.
spec fn Session.response_delay(self) -> Int {
  step = @steps.get(@responses.size) else return 0
  on = step.dependency else return 0
  some(some(response)) = @responses.get(on.request) else return 0
  max(0, response - @laps.position(@lap, step.offset - on.think))
}

// Whether a turn has slipped no more than the last one had, or than its own response was slow. So a
// session whose responses are all on time never slips.
pub spec fn Session.explains_slip(self, turn: Turn) -> Bool {
  carried = if @last is some(last) { last.due - last.planned } else { 0 }
  turn.due - turn.planned <= max(carried, @response_delay())
}
