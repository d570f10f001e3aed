// Compares a replay with a slow model that counts every microsecond, and keeps no queue. The
// model's distances are in tenths of a recorded microsecond.

import pace {
  DropRefused, Event, EventId, Lateness, Plan, RecordedTime, Replay, SessionReport, SessionState,
  SkipRefused, Status, Target,
}
import ./recordings {
  Drawn, DrawnSessions, Few, Leap, Mark, Settings, Tenths, recording, speed_of, start_time,
}

data Sent {
  id: EventId,
  planned: Int,
  due: Int,
  lateness: Lateness,
  is_slip_cleared: Bool = false,

  // The distance that has been played since its response came.
  thought: Int? = none,
}

type Model {
  sessions: List<List<Event<(Int, Int)>>>,
  settings: Settings,
  tenths: Int,
  is_paused: Bool = false,
  now: Int = 0,

  // The live time and the distance covered, after each microsecond that wasn't paused.
  history: List<(Int, Int)> = [(0, 0)],
  sent: List<Sent> = [],
  skipped: List<EventId> = [],

  // Each event that followed a drop, with the distance that had been covered then.
  after_drops: Map<EventId, Int> = Map(),
}

fn Model.reached(self) -> Int { @history[@history.size - 1].1 }

fn Model.tick(edit self) {
  @now += 1
  if @is_paused { return }
  @history.push((@now, @reached() + @tenths))
  for edit sent in @sent {
    sent.thought = sent.thought.map(distance => distance + @tenths)
  }
}

// Counts the unpaused microseconds that it took, or will take, to cover a distance.
fn Model.ticks_to(self, distance: Int) -> Int {
  if @history.find_where(((_, covered)) => covered >= distance) is some(ticks) { return ticks }
  var ticks = @history.size - 1, covered = @reached()
  while covered < distance { (ticks, covered) = (ticks + 1, covered + @tenths) }
  ticks
}

fn Model.live_time(self, distance: Int) -> MonotonicTime? {
  ticks = @ticks_to(distance)
  if @history.get(ticks) is some((time, _)) { return start_time + time * 1us }
  if @is_paused { none } else { start_time + (@now + ticks - @history.size + 1) * 1us }
}

// Whether a session was waiting, or thinking, all through the microsecond that begins at `at`.
fn Model.is_busy(self, at: Moment) -> Bool {
  @sessions.any(events => events.any(event => {
    wait = event.wait else return false
    until = if @settings.shortens_think_times { event.at - wait.think } else { event.at }
    events[wait.request else never].at <= at < until
  }))
}

fn Model.times(self) -> List<Moment> { @sessions.flat_map(events => events.map(event => event.at)) }

fn Model.distance_to(self, target: Moment) -> Int {
  times = @times()
  var at = times.min() else target, distance = 0, silent = 0
  while at < min(target, times.max() else at) {
    if times.has(at) { silent = 0 }
    silent = if @is_busy(at) { 0 } else { silent + 1 }
    if silent <= (@settings.max_silence else silent) { distance += 10 }
    at += 1us
  }

  distance
}

fn Model.planned(self, at: Moment, lap: Int) -> Int {
  lap * (@distance_to(@times().max() else at) + @settings.lap_gap * 10) + @distance_to(at)
}

// Looks back from the end of the last lap for a time that has been reached.
fn Model.recorded_time(self) -> RecordedTime? {
  (first, last) = (try @times().min(), try @times().max())
  var lap = @settings.more_laps, at = last
  while @planned(first, lap) > @reached() { lap -= 1 }
  into_lap = @reached() - @planned(first, lap)
  while @distance_to(at) > into_lap { at -= 1us }
  RecordedTime { at, lap }
}

fn Model.sent_by(self, session: Int) -> List<Sent> {
  @sent.filter(sent => sent.id.session == session)
}

// A session's events that are neither released nor skipped, in order.
fn Model.left_in(self, session: Size) -> List<EventId> {
  size = @sessions[session].size
  ids = List.filled_by(size * (1 + @settings.more_laps), count => EventId {
    session,
    index: count % size,
    lap: count / size,
  })

  ids.filter(id => not @skipped.has(id) and not @sent.any(sent => sent.id == id))
}

data Upcoming { id: EventId, at: Moment, planned: Int, due: Int, is_waiting: Bool }

// A response that's missing is supposed to come now.
fn Model.upcoming(self, session: Size) -> Upcoming? {
  (events, sent) = (@sessions[session], @sent_by(session))
  id = try @left_in(session).first()
  event = events[id.index]
  planned = @planned(event.at, id.lap)
  var due = max(planned, @after_drops.get(id) else planned), is_waiting = false
  if event.wait is some(wait) {
    request = EventId { ..id, index: wait.request else never }
    thought = (sent.first_where(each => each.id == request) else never).thought
    think = @distance_to(event.at) - @distance_to(event.at - wait.think)
    due = max(due, @reached() + think - (thought else 0))
    is_waiting = thought is none
  }

  if sent.last() is some(last) and not last.is_slip_cleared {
    if event.wait is not none {
      due = max(due, last.due)
    } else if id.index == 0 {
      due = max(due, last.due + @settings.lap_gap * 10)
    } else {
      due += last.due - last.planned
    }
  }

  Upcoming { id, at: event.at, planned, due, is_waiting }
}

fn Model.all_upcoming(self) -> List<Upcoming> {
  List.filled_by(@sessions.size, session => @upcoming(session)).filter_map(next => next)
}

fn Model.soonest(self) -> Upcoming? {
  ready = @all_upcoming().filter(next => not next.is_waiting)
  ready.min_by(next => (next.due, next.id.lap, next.at.micros(), next.id.session))
}

fn Model.next(edit self) -> Sent? {
  next = try @soonest()
  if @is_paused or next.due > @reached() { return none }
  ticks = @history.size - 1
  lateness = Lateness {
    original: (ticks - @ticks_to(next.planned)) * 1us,
    slipped: (ticks - @ticks_to(next.due)) * 1us,
  }

  @sent.push(Sent { id: next.id, planned: next.planned, due: next.due, lateness })
  @sent.last()
}

// Returns why it's refused, if it is. No target here is too far off.
fn Model.skip(edit self, target: Target) -> SkipRefused? {
  if target.lap > @settings.more_laps { return :no_such_lap }
  place = @planned(target.at, target.lap)
  if place < @reached() { return :behind }
  @history[@history.size - 1].1 = place
  for session, events in @sessions {
    left = @left_in(session)
    for edit sent in @sent {
      if sent.id.session == session and not left.is_empty() { sent.is_slip_cleared = true }
    }

    for id in left {
      event = events[id.index]
      is_before = id.lap < target.lap or (id.lap == target.lap and event.at < target.at)
      lacks_request = event.wait?.request is some(index) and @skipped.has(EventId { ..id, index })
      if is_before or lacks_request { @skipped.push(id) }
    }

    if target.whole_sessions
        and @skipped.any(id => id.session == session and id.lap == target.lap) {
      @skipped.extend(@left_in(session).filter(id => id.lap == target.lap))
    }
  }

  none
}

fn Model.drop_next(edit self, session: Size) -> EventId {
  if session >= @sessions.size { fail DropRefused.no_such_session }
  left = @left_in(session)
  dropped = left.first() else fail DropRefused.finished
  for edit sent in @sent {
    if sent.id.session == session { sent.is_slip_cleared = true }
  }

  for id in left {
    request = @sessions[session][id.index].wait?.request
    if id == dropped or (request is some(index) and @skipped.has(EventId { ..id, index })) {
      @skipped.push(id)
    }
  }

  if @left_in(session).first() is some(following) { @after_drops[following] = @reached() }
  dropped
}

fn Model.status(self) -> Status {
  if @all_upcoming().is_empty() { return :finished }
  if @is_paused { return :paused }
  next = @soonest() else return :waiting
  :due(max(@live_time(next.due) else never, start_time + @now * 1us))
}

fn Model.report(self, session: Size) -> SessionReport {
  sent = @sent_by(session)
  var state: SessionState = :finished, slip = 0s
  if @upcoming(session) is some(next) {
    state = if next.is_waiting { :waiting } else { :scheduled }
    slip = (@ticks_to(next.due) - @ticks_to(next.planned)) * 1us
  } else if sent.last() is some(last) and not last.is_slip_cleared {
    slip = last.lateness.original - last.lateness.slipped
  }

  worst = Lateness {
    original: sent.map(each => each.lateness.original).max() else 0s,
    slipped: sent.map(each => each.lateness.slipped).max() else 0s,
  }

  skipped = @skipped.count(id => id.session == session)
  SessionReport { state, released: sent.size, skipped, slip, worst }
}

// `answer` picks an event, counting back from the last that was released.
type Action =
  | release(Few)
  | answer(u8)
  | answer_all
  | set_speed(Tenths)
  | pause
  | resume
  | skip(Leap)
  | drop_next(Few)

fn take_action(edit replay: Replay<(Int, Int)>, edit model: Model, action: Action) {
  now = start_time + model.now * 1us
  match action {
    :release(more) => for _ in 0..=more {
      (actual, expected) = (replay.next(now), model.next())
      expect actual?.id == expected?.id and actual?.lateness == expected?.lateness
      if actual is some(release) {
        expect release.payload == (release.id.session, release.id.index)
      }
    }
    :answer(back) => if not model.sent.is_empty() {
      answer(edit replay, edit model, model.sent.size - 1 - Int(back) % model.sent.size)
    }
    :answer_all => {
      for number in 0..model.sent.size { answer(edit replay, edit model, number) }
      for id in model.skipped { replay.respond(id, now) }
    }
    :set_speed(tenths) => {
      replay.set_speed(speed_of(tenths), now)
      model.tenths = tenths
    }
    :pause => {
      replay.pause(now)
      model.is_paused = true
    }
    :resume => {
      replay.resume(now)
      model.is_paused = false
    }
    :skip(leap) => {
      target = leap.target(model.recorded_time())
      var refusal: SkipRefused? = none
      replay.skip_to(target, now) catch e { refusal = e }
      expect refusal == model.skip(target)
    }
    :drop_next(session) => {
      expected = model.drop_next(session) catch refusal {
        _ = replay.drop_next(session, now) catch e {
          expect e == refusal
          return
        }

        panic("a drop wasn't refused, though {refusal}")
      }

      expect replay.drop_next(session, now) == expected
    }
  }
}

fn answer(edit replay: Replay<(Int, Int)>, edit model: Model, number: Int) {
  replay.respond(model.sent[number].id, start_time + model.now * 1us)
  model.sent[number].thought = model.sent[number].thought else 0
}

fn compare(drawn: DrawnSessions, settings: Settings, tenths: Tenths, actions: List<(Few, Action)>) {
  var model = Model { sessions: recording(drawn), settings, tenths }
  var replay =
    Replay.new(Plan.new(model.sessions, settings.options()), start_time, speed_of(tenths))

  // The ending takes even a short list of actions some laps into the recording.
  round: List<(Few, Action)> = [(0, :resume), (5, :release(6)), (3, :answer_all)]
  for (delay, action) in actions + round + round + round + round + round + round {
    for _ in 0..delay { model.tick() }
    now = start_time + model.now * 1us
    expect replay.report(now) == List.filled_by(drawn.size, session => model.report(session))
    expect replay.recorded_time(now) == model.recorded_time()
    take_action(edit replay, edit model, action)
    if replay.status() is :due(time) {
      expect model.status() == :due(max(time, now))
    } else {
      expect model.status() == replay.status()
    }
  }

  for at in model.times() {
    for lap in 0..=settings.more_laps {
      expect replay.live_time(at, lap) == model.live_time(model.planned(at, lap))
    }
  }
}

test "a replay agrees with the model, whatever is done to it" (
  drawn: DrawnSessions,
  settings: Settings,
  tenths: Tenths,
  actions: List<(Few, Action)>,
) {
  compare(drawn, settings, tenths, actions)
}

// Generated settings seldom shorten a think time, so this always does where it can.
test "a replay agrees with the model when think times are shortened" (
  session: [(Few, Mark); 4],
  tenths: Tenths,
  actions: List<(Few, Action)>,
) {
  settings = Settings { max_silence: 1, shortens_think_times: true, more_laps: 1, lap_gap: 0 }
  compare([session.map(((gap, mark)) => Drawn { gap, mark })], settings, tenths, actions)
}

// Generated actions seldom skip while a session is slow or thinking, so this skips after each
// round.
test "a replay agrees with the model through one skip after another" (
  session: [(Few, Mark?); 6],
  settings: Settings,
  tenths: Tenths,
  rounds: [(Few, u8, Leap); 4],
) {
  var actions = List<(Few, Action)>()
  for (delay, back, leap) in rounds {
    actions.extend([(delay, :release(6)), (delay, :answer(back)), (delay % 2, :skip(leap))])
  }

  compare([session.map(((gap, mark)) => Drawn { gap, mark })], settings, tenths, actions)
}

// Generated actions seldom drop in a session that has slipped, or skip soon after a drop.
test "a replay agrees with the model through one drop after another" (
  session: [(Few, Mark?); 6],
  settings: Settings,
  tenths: Tenths,
  rounds: [(Few, u8, Leap?); 5],
) {
  var actions = List<(Few, Action)>()
  for (delay, back, leap) in rounds {
    actions.extend([(delay, :answer(back)), (delay, :release(3)), (delay % 3, :drop_next(0))])
    if leap is some(ahead) { actions.push((delay % 2, :skip(ahead))) }
  }

  events = session.map(((gap, mark)) => Drawn { gap, mark })
  compare([events, events], settings, tenths, actions)
}

// Generated actions seldom drop many times between two releases.
test "a replay agrees with the model through runs of drops in several sessions" (
  sessions: [[(Few, Mark?); 5]; 3],
  settings: Settings,
  tenths: Tenths,
  rounds: [(Few, Few, Few); 6],
) {
  var actions = List<(Few, Action)>()
  for (delay, session, drops) in rounds {
    for _ in 0..drops { actions.push((0, :drop_next(session % 3))) }
    actions.extend([(delay, :release(delay % 2)), (0, :answer_all)])
  }

  drawn = sessions.map(events => events.map(((gap, mark)) => Drawn { gap, mark }))
  compare([drawn[0], drawn[1], drawn[2]], settings, tenths, actions)
}
