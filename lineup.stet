// All the sessions of a replay, and which of them goes next.

import ./session { Session, Turn }
import ./skips { Target }
import ./tempo { Position, Reached, farthest }

// Names an event by its session, its place in that session and its lap, which all count from 0.
pub data EventId { session: Size, index: Size, lap: Size = 0 }

// A session whose next event has a known turn. It holds no live time, so a change of speed or a
// pause leaves the queue as it is.
type Entry { due: Position, lap: Size, at: Moment, session: Size, version: Int }

// Finding an entry would take a pass over the queue, so a drop leaves its session's old one there,
// with an older version. The count of skipped events serves as that, since each drop adds to it.
fn version_of(session: Session) -> Int { session.skipped }

fn Entry.is_current(self, sessions: [Session]) -> Bool {
  sessions.get(@session) is some(session) and version_of(session) == @version
}

// Shortening and looping can put different times on one position, and ties keep those in order.
fn comes_first(a: Entry, b: Entry) -> Bool {
  if a.due != b.due { return a.due < b.due }
  if a.lap != b.lap { return a.lap < b.lap }
  if a.at != b.at { a.at < b.at } else { a.session < b.session }
}

pub type Lineup { pub readonly sessions: List<Session>, queue: Heap<Entry>, unfinished: Size }
  claim @unfinished == @sessions.count(session => not session.is_finished())
  claim is_heap(@queue.items(), comes_first)
  claim lists_each_turn(@queue.items(), @sessions)
  claim if @queue.peek() is some(entry) { entry.is_current(@sessions) }

// Each session that has a turn has one current entry, at that turn, and no other has any.
spec fn lists_each_turn(entries: [Entry], sessions: [Session]) -> Bool {
  (every entry in entries { is_true_to(entry, sessions) }) and every number, session in sessions {
    count_of(entries, number, version_of(session)) == if session.turn() is none { 0 } else { 1 }
  }
}

// Whether an entry either has its session's turn, or is from before a drop.
spec fn is_true_to(entry: Entry, sessions: [Session]) -> Bool {
  entry.session < sessions.size
    and entry.version <= version_of(sessions[entry.session])
    and (entry.version < version_of(sessions[entry.session])
      or sessions[entry.session].turn()?.due == entry.due)
}

spec fn count_of(entries: [Entry], number: Int, version: Int) -> Int {
  entries.count(entry => entry.session == number and entry.version == version)
}

pub spec fn Lineup.has_responses_by(self, position: Int) -> Bool {
  every session in @sessions { session.has_responses_by(position) }
}

pub fn Lineup.new(take sessions: List<Session>) -> Lineup {
  claim identical(result.sessions, old sessions)

  var queue = Heap<Entry>()
  for number, session in sessions {
    invariant lists_each_turn(queue.items(), sessions[..number])
    invariant every entry in queue.items() { entry.is_current(sessions) }

    enqueue(edit queue, session, number)
  }

  Lineup { unfinished: sessions.count(session => not session.is_finished()), sessions, queue }
}

pub fn Lineup.is_finished(self) -> Bool {
  claim result == @sessions.all(session => session.is_finished())

  @unfinished == 0
}

// Returns where the next event is due, or none if every session is finished or waiting.
pub fn Lineup.soonest(self) -> Position? {
  claim every session in @sessions {
    if session.turn() is some(turn) { result is some(due) and due <= turn.due }
  }

  claim if result is some(due) {
    any session in @sessions { session.turn()?.due == due }
  }

  @queue.peek()?.due
}

// Returns the event that's most overdue, if any is due.
pub fn Lineup.peek(self, reached: Reached) -> EventId? {
  entry = try @queue.peek()
  if entry.due > reached { return none }
  session = @sessions[entry.session]
  EventId { session: entry.session, index: session.index(), lap: session.lap }
}

pub fn Lineup.reserve_release(edit self, number: Size) { @sessions[number].reserve_release() }

// Releases the event that's most overdue, if any is due.
pub fn Lineup.release(edit self, reached: Reached) -> (EventId, Turn)? {
  claim @sessions.size == old @sessions.size
  claim (result is not none) == ((old self).soonest() is some(due) and due <= reached)
  claim if result is some((id, turn)) {
    id.session < @sessions.size
      and turn == (old @sessions)[id.session].turn()
      and turn.due <= reached
      and turn.due == (old self).soonest()
      and id.index == (old @sessions)[id.session].index()
      and id.lap == (old @sessions)[id.session].lap
      and @sessions[id.session].follows_release((old @sessions)[id.session])
      and @sessions[id.session].last == turn
  }

  claim every number, session in @sessions {
    (result is some((id, _)) and id.session == number)
      or identical(session, (old @sessions)[number])
  }

  claim if (old self).has_responses_by(reached) { @has_responses_by(reached) }

  if (try @soonest()) > reached { return none }
  entry = dequeue(edit @queue)

  // The queue now has no current entry for this session.
  prove entry.session < @sessions.size and @sessions[entry.session].turn()?.due == entry.due
  prove count_of(@queue.items(), entry.session, entry.version) == 0
  prove every other in @queue.items() {
    (other.session != entry.session or other.version < entry.version)
      and is_true_to(other, @sessions)
  }

  // It still lists every other.
  prove every number, session in @sessions {
    number == entry.session
      or count_of(@queue.items(), number, version_of(session))
        == if session.turn() is none { 0 } else { 1 }
  }

  // This session is counted as unfinished, so that count can go down.
  prove not @sessions[entry.session].is_finished() and @unfinished > 0

  edit session = @sessions[entry.session]
  id = EventId { session: entry.session, index: session.index(), lap: session.lap }
  turn = session.release()
  if session.is_finished() { @unfinished -= 1 }
  enqueue(edit @queue, session, id.session)

  // It lists this session again.
  prove count_of(@queue.items(), id.session, version_of(session))
    == if session.turn() is none { 0 } else { 1 }

  // The others haven't changed, so their entries still hold.
  prove every number, other in @sessions {
    number == id.session or identical(other, (old @sessions)[number])
  }

  discard_stale(edit @queue, @sessions)
  (id, turn)
}

pub fn Lineup.has_settled(self, id: EventId) -> Bool {
  id.session < @sessions.size and @sessions[id.session].has_settled(id.lap, id.index)
}

pub fn Lineup.respond(edit self, id: EventId, reached: Reached) {
  require @has_settled(id)

  claim @sessions.size == old @sessions.size
  claim every number, session in @sessions {
    number == id.session or identical(session, (old @sessions)[number])
  }

  claim every other: EventId { @has_settled(other) == (old self).has_settled(other) }

  edit session = @sessions[id.session]
  was_queued = session.turn() is not none
  session.respond(id.lap, id.index, reached)
  if not was_queued {
    enqueue(edit @queue, session, id.session)
    discard_stale(edit @queue, @sessions)
  }
}

// Every session's turn may change, so they're all queued again.
pub fn Lineup.skip(edit self, target: Target, distance: Reached) {
  proved require every session in @sessions {
    session.laps.has(target.lap)
      and session.can_count_to(target.lap)
      and session.has_responses_by(farthest - distance)
  }

  claim @sessions.size == old @sessions.size and every number, session in @sessions {
    session.follows_skip((old @sessions)[number], target, distance)
  }

  for edit session in @sessions { session.skip(target, distance) }
  self = Lineup.new(replace(edit @sessions, []))
}

// Skips a session's next event, and returns which that was.
pub fn Lineup.drop_next(edit self, number: Size, reached: Reached) -> EventId {
  require number < @sessions.size and not @sessions[number].is_finished()

  spec was = old @sessions[number]
  claim result == EventId { session: number, index: was.index(), lap: was.lap }
  claim @sessions.size == old @sessions.size and @sessions[number].follows_drop(was, reached)
  claim every other, session in @sessions {
    other == number or identical(session, (old @sessions)[other])
  }

  edit session = @sessions[number]
  id = EventId { session: number, index: session.index(), lap: session.lap }
  session.drop_next(reached)
  prove count_of(@queue.items(), number, version_of(session)) == 0
  if session.is_finished() { @unfinished -= 1 }
  enqueue(edit @queue, session, number)
  prove every other, each in @sessions {
    other == number or identical(each, (old @sessions)[other])
  }

  discard_stale(edit @queue, @sessions)
  id
}

fn dequeue(edit queue: Heap<Entry>) -> Entry {
  require not queue.is_empty()

  claim result == (old queue).peek()
  claim if is_heap((old queue).items(), comes_first) { is_heap(queue.items(), comes_first) }
  claim every entry in queue.items() { (old queue).items().has(entry) }
  claim every number: Int {
    every version: Int {
      count_of(queue.items(), number, version)
        == count_of((old queue).items(), number, version)
          - if number == result.session and version == result.version { 1 } else { 0 }
    }
  }

  queue.pop(comes_first) else never
}

// Leaves a current entry first. It makes a pass only when over half of the entries are stale, so
// that drops share its cost, and can't fill memory.
fn discard_stale(edit queue: Heap<Entry>, sessions: [Session]) {
  proved require is_heap(queue.items(), comes_first) and lists_each_turn(queue.items(), sessions)

  claim is_heap(queue.items(), comes_first) and lists_each_turn(queue.items(), sessions)
  claim if queue.peek() is some(entry) { entry.is_current(sessions) }

  if queue.size > 2 * sessions.size {
    queue.retain(entry => entry.is_current(sessions), comes_first)
  }

  while queue.peek() is some(entry) and not entry.is_current(sessions) {
    invariant is_heap(queue.items(), comes_first) and lists_each_turn(queue.items(), sessions)
    decreases queue.size

    _ = dequeue(edit queue)
  }
}

fn enqueue(edit queue: Heap<Entry>, session: Session, number: Size) {
  claim every other: Int {
    every version: Int {
      count_of(queue.items(), other, version)
        == count_of((old queue).items(), other, version)
          + if other == number and version == version_of(session) and session.turn() is not none {
            1
          } else {
            0
          }
    }
  }

  turn = session.turn() else return
  at = session.steps[session.index()].at
  entry = Entry {
    due: turn.due,
    lap: session.lap,
    at,
    session: number,
    version: version_of(session),
  }

  queue.push(entry, comes_first)
}
