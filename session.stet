// One session's progress through its events. It knows nothing of the other sessions, or of speed.

import ./plan { Step }
import ./tempo { Position, position_of }

// Where an event belongs in the original plan, and where it's due in the slipped one.
pub data Turn { planned: Position, due: Position } where planned <= due

pub type Session {
  pub readonly steps: Frozen<List<Step>>,

  // For each event that has been released, how far the replay had got when its response came.
  pub readonly responses: List<Position?> = [],

  // The turn of the event that was released last.
  pub readonly last: Turn? = none,
}

pub fn Session.new(take steps: Frozen<List<Step>>) -> Session { Session { steps } }

// Returns the index of the next event.
pub fn Session.index(self) -> Size { @responses.size }

pub fn Session.is_finished(self) -> Bool { @index() >= @steps.size }

// Returns the next event's turn, or none if the session is finished or waiting for a response.
pub fn Session.turn(self) -> Turn? {
  step = try @steps.get(@index())
  planned = position_of(step.offset)
  last = @last else return Turn { planned, due: planned }
  earliest = match step.dependency {
    some(on) => max(last.due, (try @responses[on.request]) + position_of(on.think))
    none => last.due + (planned - last.planned)
  }

  Turn { planned, due: max(planned, earliest) }
}

// Moves past the next event, and returns its turn.
pub fn Session.release(edit self) -> Turn {
  require @turn() is not none

  turn = @turn() else never
  @last = turn
  @responses.push(none)
  turn
}

// Only an event's first response counts.
pub fn Session.respond(edit self, index: Size, reached: Position) {
  require index < @index()

  if @responses[index] is none { @responses[index] = reached }
}
