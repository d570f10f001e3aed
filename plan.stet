// Checks a recording, and works out where each of its events belongs before any speed is applied.

part plan_rules

import ./laps { Laps, Repeat }
import ./tempo { end_of_time }
import ./timeline {
  Span, Timeline, distances_follow_what_is_kept, goes_past, is_near, offsets_count_what_is_kept,
}

// One thing that happened in a session. The payload is the caller's own, such as a request to send.
pub data Event<T: Owned> { at: Moment, payload: T, wait: Wait? = none }

// Marks an event that had to wait for a response.
pub data Wait {
  // The recorded time from that response to the event.
  think: Duration,

  // The index of the earlier event in the session that was being answered. By default it's the one
  // just before.
  request: Size? = none,
}

pub type Gap = Duration where it >= 0s

// The times here are recorded time, so a replay scales them by its speed.
pub data Options {
  // A silence in all sessions at once is cut down to this length. A session that's waiting for a
  // response isn't silent.
  max_silence: Gap? = none,

  // Whether a session that's thinking counts as silent.
  shortens_think_times: Bool = false,

  // How many laps to play.
  repeat: Repeat = :times(1),

  // The time from the last event of one lap to the first of the next.
  lap_gap: Gap = 0s,
}

// Sessions, and the events in each, are numbered from 0.
pub type Problem =
  | out_of_order(session: Size, index: Size)
  | no_request(session: Size, index: Size)
  | bad_think_time(session: Size, index: Size)
  | endless_instant

Problem is Shown {
  fn text(self) -> Text {
    match self {
      :out_of_order(session, index) =>
        "event {index} of session {session} is earlier than the one before it"
      :no_request(session, index) =>
        "event {index} of session {session} waits for a request that doesn't come before it"
      :bad_think_time(session, index) => "event {index} of session {session} has a think time that's negative or begins before its request"
      :endless_instant => "an endless loop of a recording that takes no time needs a lap_gap"
    }
  }
}

// An event's place in the plan, as an offset from the start of its lap.
pub data Step { at: Moment, offset: Duration, dependency: Dependency?, links: Links }

// The events that wait for one request form a list, so that a drop can go straight to them.
pub data Links {
  // The first event that waits for this one.
  first_waiter: Size? = none,

  // The next event that waits for the same request as this one.
  next_waiter: Size? = none,
}

// A Wait whose request is settled, and whose think time is what's left after any shortening.
pub data Dependency { request: Size, think: Duration }

// One session's steps.
pub type Steps = List<Step>

pub type Plan<T: Owned> {
  internal readonly events: List<List<Event<T>>>,
  internal readonly steps: List<Frozen<Steps>>,
  internal readonly timeline: Timeline,
  internal readonly laps: Laps,
}
  claim @laps.length == @timeline.length()
  claim every steps in @steps { fit_in_a_lap(steps.value, @laps.length) }
  claim every steps in @steps { are_linked(steps.value) }

  // Each event has its step, with its own time and its own mark.
  claim @steps.size == @events.size and every session, events in @events {
    is_playable(events) and lays_out(@steps[session].value, events, @timeline)
  }

// Each session is a list of events in the order in which they happened.
pub fn Plan.new(take sessions: List<List<Event<T>>>, options: Options = Options {}) -> Plan<T>
    fails Problem {
  claim never panics
  claim terminates

  // A recording is refused only for a fault that it has.
  claim if fails :out_of_order(session, index) {
    session < sessions.size
      and index < sessions[session].size
      and not is_in_order(sessions[session], index)
  }

  claim if fails :no_request(session, index) {
    session < sessions.size
      and index < sessions[session].size
      and not has_request(sessions[session], index)
  }

  claim if fails :bad_think_time(session, index) {
    session < sessions.size
      and index < sessions[session].size
      and not has_time_to_think(sessions[session], index)
  }

  claim if fails :endless_instant {
    options.repeat is :endless
      and options.lap_gap == 0s
      and every at: Moment { not should_play(sessions, options, at) }
  }

  claim if succeeds and options.repeat is :endless and any events in sessions { events.size > 0 } {
    result.length() + options.lap_gap > 0s
  }

  // Only silence is cut, and only what's beyond `max_silence` of it.
  claim if succeeds {
    every at: Moment {
      result.timeline.keeps(at) == should_play(sessions, options, at)
    }
  }

  claim if succeeds {
    identical(result.events, sessions)
      and result.laps.repeat == options.repeat
      and result.laps.gap == options.lap_gap
  }

  limit = options.max_silence else end_of_time
  var busy = List<Span>()
  for session, events in sessions {
    invariant every earlier in sessions[..session] { is_playable(earlier) }
    invariant every at: Moment {
      is_near(busy, limit, at) == any earlier in sessions[..session] {
        any i in 0..earlier.size { keeps_alive(earlier, i, options, at) }
      }
    }

    invariant every at: Moment {
      goes_past(busy, at) == any earlier in sessions[..session] {
        any event in earlier { at < event.at }
      }
    }

    spec others = busy
    for index in 0..events.size {
      invariant every i in 0..index { is_sound(events, i) }
      invariant every at: Moment {
        is_near(busy, limit, at)
          == (is_near(others, limit, at)
            or any i in 0..index { keeps_alive(events, i, options, at) })
      }

      invariant every at: Moment {
        goes_past(busy, at)
          == (goes_past(others, at) or any event in events[..index] { at < event.at })
      }

      check_event(events, session, index)
      add_busy_spans(edit busy, events, index, options)
    }
  }

  timeline = Timeline.new(busy, limit)
  laps = Laps { repeat: options.repeat, length: timeline.length(), gap: options.lap_gap }

  // Every lap would be due at once, so a loop that releases what's due would never end.
  if laps.repeat is :endless
      and laps.length + laps.gap == 0s
      and sessions.any(events => not events.is_empty()) {
    fail Problem.endless_instant
  }

  steps = sessions.map(events => Frozen.of(steps_for(events, timeline)))
  Plan { events: sessions, steps, timeline, laps }
}

// Returns the time from a lap's first event to its last, at a speed of 1.
pub fn Plan.length(self) -> Duration { @timeline.length() }

fn Wait.request_for(self, index: Size) -> Int { @request else (index - 1) }

fn check_event<T: Owned>(events: [Event<T>], session: Size, index: Size) {
  require index < events.size

  claim succeeds == is_sound(events, index)

  event = events[index]

  // Sorting would hide a broken log, and might put a request after its own follow-up.
  if index > 0 and event.at < events[index - 1].at { fail Problem.out_of_order(session, index) }
  wait = event.wait else return

  // The session would wait forever.
  request = wait.request_for(index)
  if not (0 <= request < index) { fail Problem.no_request(session, index) }

  // With too long a think time, even an instant response would be reported as a slip.
  if not (0s <= wait.think <= event.at - events[request].at) {
    fail Problem.bad_think_time(session, index)
  }
}

// The recorded wait for a response is always kept, so that a server that's as quick as the recorded
// one causes no slip.
fn add_busy_spans<T: Owned>(
  edit busy: List<Span>,
  events: [Event<T>],
  index: Size,
  options: Options,
) {
  proved require index < events.size and is_sound(events, index)

  spec limit = options.max_silence else end_of_time
  claim every at: Moment {
    is_near(busy, limit, at)
      == (is_near(old busy, limit, at) or keeps_alive(events, index, options, at))
  }

  claim every at: Moment {
    goes_past(busy, at) == (goes_past(old busy, at) or at < events[index].at)
  }

  event = events[index]
  if event.wait is some(wait) {
    to = if options.shortens_think_times { event.at - wait.think } else { event.at }
    busy.push(Span { from: events[wait.request_for(index)].at, to })
    if to == event.at { return }
  }

  busy.push(Span { from: event.at, to: event.at })
}

fn steps_for<T: Owned>(events: [Event<T>], timeline: Timeline) -> Steps {
  proved require is_playable(events)

  claim lays_out(result, events, timeline)
  claim fit_in_a_lap(result, timeline.length())
  claim are_linked(result)

  // The events are in order, and the timeline keeps that order.
  prove every earlier: Moment {
    every later: Moment {
      if earlier <= later { timeline.offset(earlier) <= timeline.offset(later) }
    }
  }

  links = links_for(events)
  List.filled_by(events.size, index => step_for(events[index], index, timeline, links[index]))
}

fn links_for<T: Owned>(events: [Event<T>]) -> List<Links> {
  proved require is_playable(events)

  claim links_from(result, events, 0)

  var links = List.filled(events.size, Links {})
  for index, event in reverse events {
    // Going backward, each event joins the front of its request's list.
    invariant links_from(links, events, index)

    wait = event.wait else continue
    next = replace(edit links[wait.request_for(index)].first_waiter, index)
    links[index].next_waiter = next
  }

  links
}

fn step_for<T: Owned>(event: Event<T>, index: Size, timeline: Timeline, links: Links) -> Step {
  offset = timeline.offset(event.at)
  dependency = event.wait.map(wait => Dependency {
    request: wait.request_for(index),
    think: offset - timeline.offset(event.at - wait.think),
  })

  Step { at: event.at, offset, dependency, links }
}
