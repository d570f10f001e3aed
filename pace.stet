// Releases recorded events on a live clock at any speed, shortening idle gaps and keeping replies
// and think times in a believable order.
//
// Make a Plan from the recording, start a Replay of it, and ask that for what's due. A Replay never
// reads a clock or waits, so each call takes the time.
//
// Each call has its own `claim never panics`. A `must` line here would fail a user's release, which
// can't prove the guards that rest on this package's claims.

pub module

part pace_rules

import ./laps
import ./lineup { Lineup }
import ./plan as planning
import ./session { Session, Turn, count_overflowed }
import ./skips
import ./stopwatch { Stopwatch }
import ./tempo { Position, Reached, Tempo, farthest_jump }
import ./timeline

pub type Event<T: Owned> = planning.Event<T>
pub type EventId = lineup.EventId
pub type Gap = planning.Gap
pub type LapCount = laps.LapCount
pub type Options = planning.Options
pub type Plan<T: Owned> = planning.Plan<T>
pub type Problem = planning.Problem
pub type Repeat = laps.Repeat
pub type Speed = tempo.Speed
pub type Target = skips.Target
pub type Wait = planning.Wait

// A response was reported for an event that this replay has neither released nor skipped.
pub data NotReleased { id: EventId }

NotReleased is Shown {
  fn text(self) -> Text {
    "event {@id.index} of session {@id.session} hasn't been released in lap {@id.lap}"
  }
}

// Why a skip was refused. It's the first of these that applies.
// - `no_such_lap`: the replay ends before the target's lap.
// - `behind`: the replay has already got past the target's place in the plan.
// - `too_far`: the target is more than 2^100 microseconds into the plan, or a session has more than
//   2^55 events up to the end of its lap.
pub type SkipRefused = no_such_lap | behind | too_far

SkipRefused is Shown {
  fn text(self) -> Text {
    match self {
      :no_such_lap => "the replay has no such lap"
      :behind => "the target is behind where the replay has got to"
      :too_far => "the target is too far off for the replay's clock or its counts"
    }
  }
}

// Why a drop was refused.
// - `no_such_session`: the recording has no session of that number.
// - `finished`: every event of the session has been released or skipped.
pub type DropRefused = no_such_session | finished

DropRefused is Shown {
  fn text(self) -> Text {
    match self {
      :no_such_session => "the replay has no such session"
      :finished => "the session is finished"
    }
  }
}

// How late an event is against the original plan, and against its session's slipped one. The second
// is the caller's own doing, by asking late. Neither counts time spent paused.
pub data Lateness { original: Duration, slipped: Duration }

// How far the session had slipped at this event.
pub fn Lateness.slip(self) -> Duration { @original - @slipped }

pub data Release<T: Owned> { id: EventId, payload: T, lateness: Lateness }

// A time in the recording, in one of its laps.
pub data RecordedTime { at: Moment, lap: Size }

// What a replay needs next.
// - `due`: the next event can be released at this time.
// - `waiting`: every session that isn't finished is waiting for a response.
// - `paused`: nothing happens until `resume`.
// - `finished`: every event has been released or skipped.
pub type Status = due(MonotonicTime) | waiting | paused | finished

pub type SessionState = scheduled | waiting | finished

pub data SessionReport {
  state: SessionState,

  // How many events it has released, and how many have been skipped or dropped, in all laps.
  released: Int,
  skipped: Int = 0,

  // How far behind the original plan its next event is due, in live time. While it waits, this is
  // what the slip would be if the response came now. Once it's finished, it's the last event's, or
  // 0s if a skip or a drop finished it.
  slip: Duration,

  // The most that any of its events was late against each plan.
  worst: Lateness,
}

// A replay's clock only goes forward. If a call's `now` is older than an earlier call's, `next`
// releases nothing, and the others act at the newer time.
pub type Replay<T: Owned> {
  plan: Plan<T>,
  lineup: Lineup,
  worst: List<Lateness>,
  watch: Stopwatch,
  tempo: Tempo,
}
  claim @tempo.changed_at() <= @watch.played

  // It plays each of the plan's sessions, with that session's own steps.
  claim @worst.size == @plan.steps.size
  claim @lineup.sessions.size == @plan.steps.size and every number, session in @lineup.sessions {
    identical(session.steps, @plan.steps[number]) and session.laps == @plan.laps
  }

  // No response is in its future.
  claim @lineup.has_responses_by(@reached())

  // Only `next` releases anything, by `release_due`, and only `skip_to` and `drop_next` skip
  // anything.
  claim every pub method except [next, release_due] {
    @worst == old @worst and every number, session in old @lineup.sessions {
      @lineup.sessions[number].released == session.released
    }
  }

  claim every pub method except [skip_to, drop_next] {
    every number, session in old @lineup.sessions {
      @lineup.sessions[number].skipped == session.skipped
    }
  }

  claim every pub method except [next, release_due, skip_to, drop_next] {
    every id: EventId { @has_settled(id) == (old self).has_settled(id) }
  }

  claim every pub method except [next, release_due, respond, skip_to, drop_next] {
    identical(@lineup, old @lineup)
  }

  claim every pub method except [pause, resume] { @watch.is_paused == old @watch.is_paused }
  claim every pub method except [set_speed, skip_to] { identical(@tempo, old @tempo) }

  // Its clock never goes back, and it moves through the plan at its speed unless it's paused.
  claim every pub method except [skip_to] {
    @watch.now >= old @watch.now
      and @reached() - (old self).reached()
        == if old @watch.is_paused {
          0
        } else {
          (@watch.now - old @watch.now).micros() * (old self).speed().units
        }
  }

  // Only a change of pace or a skip moves what's still to come.
  claim every pub method except [set_speed, pause, resume, skip_to] {
    every position: Position { @live_time_of(position) == (old self).live_time_of(position) }
  }

  // Whatever is done to a replay, what has been played keeps its live time.
  claim every pub method {
    identical(@plan, old @plan) and every position: Position {
      if position <= (old self).reached() {
        @live_time_of(position) == (old self).live_time_of(position)
      }
    }
  }

// The recording's first event is due at `start`.
pub fn Replay.new(take plan: Plan<T>, start: MonotonicTime, speed: Speed = 1) -> Replay<T> {
  claim never panics
  claim terminates
  claim identical(result.plan, plan) and result.speed() == speed and not result.watch.is_paused
  claim result.watch.now == start and result.reached() == 0 and result.live_time_of(0) == start
  claim every id: EventId { not result.has_settled(id) }
  claim every session in result.lineup.sessions { session.last is none and session.dropped_at == 0 }
  claim every worst in result.worst { worst.original == 0s and worst.slipped == 0s }

  Replay {
    lineup: Lineup.new(plan.steps.map(steps => Session.new(steps, plan.laps))),
    worst: List.filled(plan.steps.size, Lateness { original: 0s, slipped: 0s }),
    plan,
    watch: Stopwatch.new(start),
    tempo: Tempo.new(speed),
  }
}

// Releases the event that's most overdue, or returns none if nothing is due.
pub fn Replay.next<T: Owned + Copy>(edit self, now: MonotonicTime) -> Release<T>? {
  claim never panics except [count_overflowed]
  claim terminates
  claim @watch.now == max(old @watch.now, now)

  spec before = old @lineup.sessions

  // It's an event of the recording that hasn't come out or been skipped, with its own payload.
  claim if result is some(release) {
    @includes(release.id)
      and not (old self).has_settled(release.id)
      and identical(release.payload, @plan.events[release.id.session][release.id.index].payload)
  }

  // All of its session's earlier events have come out or been skipped, and none of the later ones
  // has come out.
  claim if result is some(release) {
    every id: EventId {
      if id.session == release.id.session and @includes(id) {
        (old self).has_settled(id)
          == ((id.lap, id.index) < (release.id.lap, release.id.index)
            or (id.lap == release.id.lap and before[id.session].has_skipped(id.index)))
      }
    }
  }

  // It settles just the event that it returns.
  claim every id: EventId {
    @has_settled(id) == ((old self).has_settled(id) or result?.id == id)
  }

  // Its request has been released, and not skipped.
  claim if result is some(release)
      and @plan.steps[release.id.session][release.id.index].dependency is some(on) {
    on.request < release.id.index and not before[release.id.session].has_skipped(on.request)
  }

  // It's a session's next event, and neither the original plan nor a think time is cut short.
  claim if result is some(release) {
    release.id.session < before.size
      and not @watch.is_paused
      and now == @watch.now
      and release.id.index == before[release.id.session].index()
      and release.id.lap == before[release.id.session].lap
      and before[release.id.session].allows(@reached())
      and @lineup.sessions[release.id.session].follows_release(before[release.id.session])
  }

  claim if result is some(release) {
    before[release.id.session].turn() is some(turn)
      and release.lateness.original == @watch.played - @tempo.time_of(turn.planned)
      and release.lateness.slipped == @watch.played - @tempo.time_of(turn.due)
      and 0s <= release.lateness.slipped <= release.lateness.original
  }

  // The original plan is where the recording has this event. The slipped one is the first chance
  // that its session's rules give it, and only a slow response or a drop makes that later.
  claim if result is some(release) {
    session = before[release.id.session]
    session.turn() is some(turn)
      and turn.planned == @place_of(release.id)
      and session.is_first_chance(turn.due)
      and session.explains_slip(turn)
      and release.lateness.slip() == @tempo.time_of(turn.due) - @tempo.time_of(turn.planned)
      and @lineup.sessions[release.id.session].last == turn
  }

  // It doesn't come out before the time that `live_time` gives for it.
  claim if result is some(release) {
    @live_time(@plan.events[release.id.session][release.id.index].at, release.id.lap) is some(time)
      and time <= now
      and release.lateness.original <= now - time
  }

  // A session's worst lateness is the most that any of its releases has had.
  claim every number, was in old @worst {
    @worst[number]
      == if result is some(release) and release.id.session == number {
        Lateness {
          original: max(was.original, release.lateness.original),
          slipped: max(was.slipped, release.lateness.slipped),
        }
      } else {
        was
      }
  }

  // No session is held up or changed by another.
  claim if result is none and not @watch.is_paused and now >= old @watch.now {
    every session in before {
      if session.turn() is some(turn) { turn.due > @reached() }
    }
  }

  claim if result is some(release) and before[release.id.session].turn() is some(chosen) {
    every session in before {
      if session.turn() is some(turn) { chosen.due <= turn.due }
    }
  }

  claim every number, session in before {
    result?.id.session == number or identical(@lineup.sessions[number], session)
  }

  (id, lateness) = try @release_due(now)
  Release { id, payload: @payload(id), lateness }
}

// Does all of `next` but copy the payload.
internal fn Replay.release_due(edit self, now: MonotonicTime) -> (EventId, Lateness)? {
  @watch.advance(now)
  if @watch.is_paused or now < @watch.now { return none }
  (id, turn) = try @lineup.release(@reached())
  lateness = @lateness(turn)
  edit worst = @worst[id.session]
  worst.original = max(worst.original, lateness.original)
  worst.slipped = max(worst.slipped, lateness.slipped)
  (id, lateness)
}

// Returns the event that `next` would release.
internal fn Replay.peek(self, now: MonotonicTime) -> EventId? {
  if @watch.is_paused or now < @watch.now { return none }
  @lineup.peek(@reached_by(now))
}

// Sets aside the memory that it takes to release a session's next event.
internal fn Replay.reserve_release(edit self, session: Size) {
  require session < @lineup.sessions.size

  claim identical(self, old self)

  @lineup.reserve_release(session)
}

internal fn Replay.payload<T: Owned + Copy>(self, id: EventId) -> T {
  @plan.events[id.session][id.index].payload
}

// Reports that an event's response has come. Call it too for a request that failed or timed out, or
// its session may wait forever. It does no harm if nothing waits for this response, if it has
// already been reported, or if the event was skipped.
pub fn Replay.respond(edit self, id: EventId, now: MonotonicTime) fails NotReleased {
  claim never panics
  claim terminates
  claim fails == not (old @lineup).has_settled(id)
  claim if fails { identical(self, old self) }
  claim if succeeds { @watch.now == max(old @watch.now, now) }
  claim every number, session in old @lineup.sessions {
    number == id.session or identical(@lineup.sessions[number], session)
  }

  // The think time is counted from now.
  claim if succeeds
      and (old @lineup.sessions)[id.session].lap == id.lap
      and not (old @lineup.sessions)[id.session].has_skipped(id.index) {
    @watch.now >= now
      and @lineup.sessions[id.session].responses[id.index]
        == ((old @lineup.sessions)[id.session].responses[id.index] else @reached())
  }

  // It stands in for no other event's response, and leaves the slip that's being carried alone.
  claim if succeeds {
    (was, session) = ((old @lineup.sessions)[id.session], @lineup.sessions[id.session])
    identical(session.last, was.last)
      and session.dropped_at == was.dropped_at
      and every index, response in was.responses {
        (index == id.index and was.lap == id.lap and not was.has_skipped(index))
          or session.responses.get(index) == some(response)
      }
  }

  if not @lineup.has_settled(id) { fail NotReleased { id } }
  @watch.advance(now)
  @lineup.respond(id, @reached())
}

// Ask again after any call that edits the replay, since a response can make an event due sooner.
pub fn Replay.status(self) -> Status {
  claim never panics
  claim terminates

  // It's finished just when every event of every lap has come out or been skipped.
  claim if result is :finished {
    every id: EventId { @has_settled(id) == @includes(id) }
  }

  claim if result is not :finished {
    any id: EventId { @includes(id) and not @has_settled(id) }
  }

  claim result is :finished or (result is :paused) == @watch.is_paused
  claim if result is :waiting { @lineup.soonest() is none }

  // The time that it gives is never in the past, and is the first at which an event is due.
  claim if result is :due(time) {
    time >= @watch.now and @lineup.soonest() is some(due) and every now: MonotonicTime {
      if @watch.now <= now < MonotonicTime.distant_future() {
        (now >= time) == (due <= @reached_by(now))
      }
    }
  }

  prove every number, session in @lineup.sessions {
    id = EventId { session: number, index: session.index(), lap: session.lap }
    session.is_finished() or (@includes(id) and not @has_settled(id))
  }

  if @lineup.is_finished() { return :finished }
  if @watch.is_paused { return :paused }
  due = @lineup.soonest() else return :waiting
  time = @live_time_of(due) else panic("only a pause hides the future")
  prove every now: MonotonicTime {
    if @watch.now <= now < MonotonicTime.distant_future() {
      (now >= time) == (due <= @reached_by(now))
    }
  } by {
    reached_at_its_live_time(@watch, @tempo, due, now)
  }

  :due(max(time, @watch.now))
}

// Returns a report for each session, in the order in which the plan was given them.
pub fn Replay.report(self, now: MonotonicTime) -> List<SessionReport> {
  claim never panics
  claim terminates

  claim result.size == @plan.events.size and every number, row in result {
    row.worst == @worst[number] and @describes(row, @lineup.sessions[number], @reached_by(now))
  }

  reached = @reached_by(now)
  List.filled_by(@lineup.sessions.size, number => {
    session = @lineup.sessions[number]
    turn = session.turn_supposing(reached) else session.last
    SessionReport {
      state: state_of(session),
      released: session.released,
      skipped: session.skipped,
      slip: turn.map(known => @slip(known)) else 0s,
      worst: @worst[number],
    }
  })
}

pub fn Replay.speed(self) -> Speed {
  claim never panics
  claim terminates

  @tempo.speed()
}

// A paused replay stays paused, and resumes at this speed.
pub fn Replay.set_speed(edit self, speed: Speed, now: MonotonicTime) {
  claim never panics
  claim terminates
  claim @speed() == speed and @watch.now == max(old @watch.now, now)

  @watch.advance(now)
  @tempo.set_speed(speed, @watch.played)
}

pub fn Replay.pause(edit self, now: MonotonicTime) {
  claim never panics
  claim terminates
  claim @watch.is_paused and @watch.now == max(old @watch.now, now)

  @watch.advance(now)
  @watch.pause()
}

pub fn Replay.resume(edit self, now: MonotonicTime) {
  claim never panics
  claim terminates
  claim not @watch.is_paused and @watch.now == max(old @watch.now, now)

  @watch.advance(now)
  @watch.resume()
}

// Jumps to where the original plan has a recorded time, and goes on at the same speed. A paused
// replay stays paused. It skips each unreleased event that's before the target, and each marked
// event whose request is skipped. Carried slip is cleared, but skipped time isn't think time.
pub fn Replay.skip_to(edit self, target: Target, now: MonotonicTime) fails SkipRefused {
  claim never panics
  claim terminates

  spec plan = old @plan
  spec here = (old self).reached_by(now)
  spec place = plan.laps.position(target.lap, plan.timeline.offset(target.at))
  spec has_lap = if plan.laps.repeat is :times(count) { target.lap < count }
  spec is_near = place <= (1 << 100) * 1_000_000
    and every events in plan.events { (target.lap + 1) * events.size <= 1 << 55 }

  // It's refused just for these reasons, in this order, and then nothing changes.
  claim if not has_lap {
    fails :no_such_lap
  } else if place < here {
    fails :behind
  } else if not is_near {
    fails :too_far
  } else {
    succeeds
  }

  claim if fails { identical(self, old self) }
  claim if succeeds {
    @watch.now == max(old @watch.now, now)
      and @reached() == place
      and @speed() == (old self).speed()
  }

  // What's jumped over has the live time of the point that it jumped from.
  claim if succeeds {
    every position: Position {
      if here <= position <= place { @live_time_of(position) == (old self).live_time_of(here) }
    }
  }

  // It skips just what the rules say, and clears the slip of each session that wasn't finished. No
  // response is made up, and none is any longer ago than it was.
  claim if succeeds {
    every number, was in old @lineup.sessions {
      @lineup.sessions[number].follows_skip(was, target, place - here)
    }
  }

  // Nothing that's left is overdue, so a skip never causes a burst.
  claim if succeeds {
    every id: EventId {
      if @includes(id) and not @has_settled(id) { @place_of(id) >= place }
    }
  }

  from = @reached_by(now)
  to = @plan.laps.position(target.lap, @plan.timeline.offset(target.at))
  if not @plan.laps.has(target.lap) { fail :no_such_lap }
  if to < from { fail :behind }
  if to > farthest_jump or not @lineup.sessions.all(session => session.can_count_to(target.lap)) {
    fail :too_far
  }

  @watch.advance(now)
  @tempo.jump(to, @watch.played)
  @lineup.skip(target, to - from)
  prove every id: EventId {
    if @includes(id) and not @has_settled(id) { @place_of(id) >= place }
  } by {
    at = plan.events[id.session][id.index].at
    prove not (old @lineup.sessions)[id.session].loses(target, id.lap, id.index)
    prove id.lap > target.lap or (id.lap == target.lap and at >= target.at)
    if id.lap == target.lap {
      timeline.offsets_never_run_backward(plan.timeline, target.at, at)
    }

    laps.positions_never_run_backward(
      plan.laps,
      target.lap,
      plan.timeline.offset(target.at),
      id.lap,
      plan.timeline.offset(at),
    )
  }
}

// Skips a session's next event, whether it's waiting, overdue or not yet due, and returns which
// that was. Each marked event whose request is skipped goes with it. Carried slip is cleared, so
// the following event is due at its place in the original plan, or now if that has passed. If it's
// marked, it still waits for its response and its think time. A paused replay stays paused.
pub fn Replay.drop_next(edit self, session: Size, now: MonotonicTime) -> EventId fails DropRefused {
  claim never panics except [count_overflowed]
  claim terminates

  spec before = old @lineup.sessions

  // It's refused just for these reasons, and then nothing changes.
  claim if session >= @plan.events.size {
    fails :no_such_session
  } else if before[session].is_finished() {
    fails :finished
  } else {
    succeeds
  }

  claim if fails { identical(self, old self) }
  claim if succeeds { @watch.now == max(old @watch.now, now) }

  // It names the session's first event that hadn't come out or been skipped. That's now settled, so
  // `next` never returns it.
  claim if succeeds {
    result.session == session
      and @includes(result)
      and not (old self).has_settled(result)
      and @has_settled(result)
  }

  claim if succeeds {
    every id: EventId {
      if id.session == session
          and @includes(id)
          and (id.lap, id.index) < (result.lap, result.index) {
        (old self).has_settled(id)
      }
    }
  }

  // It skips just that event and those that hang on it, and the session goes on from now with no
  // slip carried. No response is made up or moved.
  claim if succeeds {
    @lineup.sessions[session].follows_drop(before[session], @reached())
  }

  // An unmarked event that follows is due at its place in the original plan, or now if that has
  // passed.
  claim if succeeds and not @lineup.sessions[session].is_finished() {
    after = @lineup.sessions[session]
    following = EventId { session, index: after.index(), lap: after.lap }
    if @plan.events[session][following.index].wait is none {
      after.turn() is some(turn) and turn.due == max(@place_of(following), @reached())
    }
  }

  // It never leaves the session overdue, or waiting for the response to an event that wasn't sent.
  claim if succeeds and not @lineup.sessions[session].is_finished() {
    after = @lineup.sessions[session]
    if after.turn() is some(turn) {
      turn.due >= @reached()
    } else {
      after.steps[after.index()].dependency is some(on)
        and on.request < after.index()
        and not after.has_skipped(on.request)
    }
  }

  // It changes no other session.
  claim every number, was in before {
    number == session or identical(@lineup.sessions[number], was)
  }

  if session >= @lineup.sessions.size { fail :no_such_session }
  if @lineup.sessions[session].is_finished() { fail :finished }
  @watch.advance(now)
  @lineup.drop_next(session, @reached())
}

// Maps a recorded time to live time by the original plan. For a time that's still to come, it
// supposes that the speed stays as it is, and returns none if the replay is paused.
pub fn Replay.live_time(self, recorded: Moment, lap: Size = 0) -> MonotonicTime? {
  claim never panics
  claim terminates

  // It follows the mapping that the replay's own claims are about.
  spec place = @plan.laps.position(lap, @plan.timeline.offset(recorded))
  claim result == @live_time_of(place)

  // Unless the pace changes, the replay gets there at just that time.
  claim if not @watch.is_paused {
    result is some(time) and every now: MonotonicTime {
      if @watch.now <= now < MonotonicTime.distant_future() {
        (time <= now) == (place <= @reached_by(now))
      }
    }
  }

  prove every now: MonotonicTime {
    if not @watch.is_paused and @watch.now <= now < MonotonicTime.distant_future() {
      @live_time_of(place) is some(time) and (time <= now) == (place <= @reached_by(now))
    }
  } by {
    reached_at_its_live_time(@watch, @tempo, place, now)
  }

  @live_time_of(@plan.laps.position(lap, @plan.timeline.offset(recorded)))
}

// Returns the latest lap and recorded time that the original plan has reached, rounded down to a
// microsecond, or none if the recording has no events. Between laps and after the end, it stays at
// the lap's last event.
pub fn Replay.recorded_time(self, now: MonotonicTime) -> RecordedTime? {
  claim never panics
  claim terminates

  // The replay has got there, and to no later time in the recording.
  claim if result is some(time) {
    @plan.laps.has(time.lap)
      and @plan.laps.position(time.lap, @plan.timeline.offset(time.at)) <= @reached_by(now)
  }

  claim if result is some(time) {
    every lap: Size {
      every at: Moment {
        if @plan.laps.has(lap)
            and @plan.laps.position(lap, @plan.timeline.offset(at)) <= @reached_by(now) {
          lap < time.lap
            or (lap == time.lap
              and (at <= time.at or @plan.timeline.offset(time.at) == @plan.length()))
        }
      }
    }
  }

  (lap, offset) = @plan.laps.locate(@reached_by(now))
  RecordedTime { at: try @plan.timeline.latest_at(offset), lap }
}

fn Replay.live_time_of(self, position: Position) -> MonotonicTime? {
  @watch.live_time(@tempo.time_of(position))
}

fn Replay.reached(self) -> Reached { @tempo.position_at(@watch.played) }

fn Replay.reached_by(self, now: MonotonicTime) -> Reached {
  @tempo.position_at(@watch.played_at(now))
}

fn Replay.lateness(self, turn: Turn) -> Lateness {
  claim if turn.due <= @reached() { 0s <= result.slipped <= result.original }

  proof tempo.time_never_runs_backward(@tempo, turn.planned, turn.due)

  Lateness {
    original: @watch.played - @tempo.time_of(turn.planned),
    slipped: @watch.played - @tempo.time_of(turn.due),
  }
}

fn Replay.slip(self, turn: Turn) -> Duration {
  @tempo.time_of(turn.due) - @tempo.time_of(turn.planned)
}

fn state_of(session: Session) -> SessionState {
  if session.is_finished() {
    :finished
  } else if session.turn() is none {
    :waiting
  } else {
    :scheduled
  }
}
