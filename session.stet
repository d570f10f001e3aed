// One session's progress through its events. It knows nothing of the other sessions, or of speed.

import ./laps { Laps }
import ./plan { Step }
import ./tempo { Position, position_of }

// Where an event belongs in the original plan, and where it's due in the slipped one.
pub data Turn { planned: Position, due: Position } where planned <= due

pub type Session {
  pub readonly steps: Frozen<List<Step>>,
  pub readonly laps: Laps,
  pub readonly lap: Size = 0,

  // For each event that this lap has released, how far the replay had got when its response came.
  pub readonly responses: List<Position?> = [],

  // The turn of the event that was released last.
  pub readonly last: Turn? = none,
}

pub fn Session.new(take steps: Frozen<List<Step>>, laps: Laps) -> Session {
  Session { steps, laps }
}

// Returns the index of the next event.
pub fn Session.index(self) -> Size { @responses.size }

// Returns how many events have been released, in all laps.
pub fn Session.released(self) -> Int { @lap * @steps.size + @index() }

pub fn Session.is_finished(self) -> Bool { @steps.is_empty() or not @laps.has(@lap) }

pub fn Session.has_released(self, lap: Size, index: Size) -> Bool {
  index < @steps.size and (lap < @lap or (lap == @lap and index < @index()))
}

// Returns the next event's turn, or none if the session is finished or waiting for a response.
pub fn Session.turn(self) -> Turn? { @turn_supposing(none) }

// The same, but a response that's still missing is supposed to come at `supposed`.
pub fn Session.turn_supposing(self, supposed: Position?) -> Turn? {
  if @is_finished() { return none }
  step = @steps[@index()]
  planned = @laps.position(@lap, step.offset)
  last = @last else return Turn { planned, due: planned }
  earliest = match step.dependency {
    some(on) => {
      response = try (@responses[on.request] else supposed)
      max(last.due, response + position_of(on.think))
    }
    none if @index() == 0 => last.due + position_of(@laps.gap)
    none => last.due + (planned - last.planned)
  }

  Turn { planned, due: max(planned, earliest) }
}

// Moves past the next event, and returns its turn.
pub fn Session.release(edit self) -> Turn {
  require @turn() is not none

  turn = @turn() else never
  @last = turn
  @responses.push(none)
  if @index() == @steps.size {
    @lap += 1
    @responses.clear()
  }

  turn
}

// Only an event's first response counts, and nothing waits for one from an earlier lap.
pub fn Session.respond(edit self, lap: Size, index: Size, reached: Position) {
  require @has_released(lap, index)

  if lap == @lap and @responses[index] is none { @responses[index] = reached }
}
