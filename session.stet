// One session's progress through its events. It knows nothing of the other sessions, or of speed.

import ./plan { Step }
import ./tempo { Position, position_of }

// Where an event belongs in the original plan, and where it's due in the slipped one.
pub data Turn { planned: Position, due: Position } where planned <= due

pub type Session { pub readonly steps: Frozen<List<Step>>, pub readonly index: Size = 0 }

pub fn Session.new(take steps: Frozen<List<Step>>) -> Session { Session { steps } }

pub fn Session.is_finished(self) -> Bool { @index >= @steps.size }

// Returns the next event's turn, or none if the session is finished.
pub fn Session.turn(self) -> Turn? {
  step = try @steps.get(@index)
  planned = position_of(step.offset)
  Turn { planned, due: planned }
}

// Moves past the next event, and returns its turn.
pub fn Session.release(edit self) -> Turn {
  require @turn() is not none

  turn = @turn() else never
  @index += 1
  turn
}
