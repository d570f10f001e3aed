// Checks that each session's events come once each, and in order.

import pace { EventId }

// It has a count for each session from the start, so noting an event takes no memory.
pub port type Ledger { counts: List<Int>, events_per_lap: Size }

pub fn Ledger.new(sessions: Size, events_per_lap: Size) -> Ledger {
  Ledger { counts: List.filled(sessions, 0), events_per_lap }
}

// Since this is an edit, its panic ends the whole script, and not just a send.
pub fn Ledger.note(edit self, id: EventId) {
  if id.lap * @events_per_lap + id.index != @counts[id.session] {
    panic("an event was lost, repeated or out of order")
  }

  @counts[id.session] += 1
}

pub fn Ledger.count(self, session: Size) -> Int { @counts[session] }

pub fn Ledger.total(self) -> Int { @counts.sum() }

pub fn Ledger.check_complete(self, laps: Size) {
  if @counts.any(count => count != laps * @events_per_lap) { panic("an event was lost") }
}
