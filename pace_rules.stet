// The terms that a replay's claims use, and what follows from those claims. None of it runs.

part of pace

// Whether the recording has this event, and is to be played for this many laps.
spec fn Replay.includes(self, id: EventId) -> Bool {
  id.session < @plan.events.size
    and id.index < @plan.events[id.session].size
    and if @plan.laps.repeat is :times(count) { id.lap < count }
}

// Whether an event has been released or skipped.
spec fn Replay.has_settled(self, id: EventId) -> Bool { @lineup.has_settled(id) }

// Where the original plan has an event, by the mapping that `live_time` uses.
spec fn Replay.place_of(self, id: EventId) -> Position {
  require @includes(id)

  @plan.laps.position(id.lap, @plan.timeline.offset(@plan.events[id.session][id.index].at))
}

// Whether a report has a session's own state, counts and slip.
spec fn Replay.describes(self, row: SessionReport, session: Session, reached: Reached) -> Bool {
  turn = match row.state {
    :scheduled => session.turn()
    :waiting => session.turn_supposing(reached)
    :finished => session.last
  }

  slip = if turn is some(known) {
    @tempo.time_of(known.due) - @tempo.time_of(known.planned)
  } else {
    0s
  }

  (row.state is :finished) == session.is_finished()
    and (row.state is :scheduled) == (session.turn() is not none)
    and row.released == session.released
    and row.skipped == session.skipped
    and row.slip == slip
}

pub proof fn live_time_never_runs_backward(
  replay: Replay<Int>,
  earlier: (Size, Moment),
  later: (Size, Moment),
) {
  require earlier.0 < later.0 or (earlier.0 == later.0 and earlier.1 <= later.1)

  claim if replay.live_time(later.1, later.0) is some(second) {
    replay.live_time(earlier.1, earlier.0) is some(first) and first <= second
  }

  // Each of the four mappings keeps the order: silences, laps, speed and pauses.
  spec from = replay.plan.timeline.offset(earlier.1)
  spec to = replay.plan.timeline.offset(later.1)
  if earlier.0 == later.0 {
    // Across laps, it's enough that an offset fits in its lap.
    timeline.offsets_never_run_backward(replay.plan.timeline, earlier.1, later.1)
  }

  // A later lap begins after this one ends.
  laps.positions_never_run_backward(replay.plan.laps, earlier.0, from, later.0, to)
  spec start = replay.plan.laps.position(earlier.0, from)
  spec end = replay.plan.laps.position(later.0, to)
  tempo.time_never_runs_backward(replay.tempo, start, end)
  stopwatch.live_time_never_runs_backward(
    replay.watch,
    replay.tempo.time_of(start),
    replay.tempo.time_of(end),
  )
}

// `next` goes by positions. This says that one that it has reached isn't ahead of the live clock.
pub proof fn reached_positions_are_past(replay: Replay<Int>, position: Position) {
  require position <= replay.reached()

  claim replay.live_time_of(position) is some(time) and time <= replay.watch.now
}

// If the pace doesn't change, a position is reached just when the mapping says that it will be.
proof fn reached_at_its_live_time(
  watch: Stopwatch,
  pace: Tempo,
  position: Position,
  now: MonotonicTime,
) {
  require not watch.is_paused, pace.changed_at() <= watch.played
  require watch.now <= now < MonotonicTime.distant_future()

  claim watch.live_time(pace.time_of(position)) is some(time)
    and (time <= now) == (position <= pace.position_at(watch.played_at(now)))

  // Both mappings can be run in reverse: the one for pauses, and the one for speed.
  stopwatch.played_once_its_time_comes(watch, pace.time_of(position), now)
  tempo.reached_once_its_time_comes(pace, position, watch.played_at(now))
}

// The recording's first event is mapped to the start, whatever the options and the speed.
pub proof fn first_event_is_at_the_start(
  sessions: List<List<Event<Int>>>,
  options: Options,
  start: MonotonicTime,
  speed: Speed,
  first: Moment,
) {
  require every events in sessions {
    every event in events { first <= event.at }
  }

  claim if Plan.new(sessions, options) returns plan {
    Replay.new(plan, start, speed).live_time(first) == start
  }

  planning.laps_span_the_recording(sessions, options, first)
}

// A claim can't call `next` itself, since that edits the replay.
fn Replay.would_release<T: Owned + Copy>(self, now: MonotonicTime) -> EventId? {
  var replay = copy self
  replay.next(now)?.id
}

// A caller that sleeps until the time that `status` gives neither misses an event nor wakes for
// nothing. The clock's last instant is left out, since it stands for every time beyond it.
pub proof fn status_predicts_next(replay: Replay<Int>, now: MonotonicTime) {
  require now < MonotonicTime.distant_future()

  // It returns unless a session's count overflows.
  claim if replay.would_release(now) returns released {
    (released is not none) == (replay.status() is :due(time) and time <= now)
  }
}

// The live player copies an event's payload before it releases that event.
pub proof fn peek_predicts_next(replay: Replay<Int>, now: MonotonicTime) {
  claim if replay.would_release(now) returns released { released == replay.peek(now) }
}
