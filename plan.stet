// Checks a recording, and works out where each of its events belongs before any speed is applied.

import ./tempo { end_of_time }
import ./timeline { Span, Timeline }

// One thing that happened in a session. The payload is the caller's own, such as a request to send.
pub data Event<T: Owned> { at: Moment, payload: T }

pub type Gap = Duration where it >= 0s

// The times here are recorded time, so a replay scales them by its speed.
pub data Options {
  // A silence in all sessions at once is cut down to this length.
  max_silence: Gap? = none,
}

// Sessions, and the events in each, are numbered from 0.
pub type Problem = out_of_order(session: Size, index: Size)

Problem is Shown {
  fn text(self) -> Text {
    match self {
      :out_of_order(session, index) =>
        "event {index} of session {session} is earlier than the one before it"
    }
  }
}

// An event's place in the plan, as an offset from the plan's start.
pub data Step { at: Moment, offset: Duration }

pub type Plan<T: Owned> {
  internal readonly events: List<List<Event<T>>>,
  internal readonly steps: List<Frozen<List<Step>>>,
  internal readonly timeline: Timeline,
}

// Each session is a list of events in the order in which they happened.
pub fn Plan.new(take sessions: List<List<Event<T>>>, options: Options = Options {}) -> Plan<T>
    fails Problem {
  var busy = List<Span>()
  for session, events in sessions {
    for index, event in events {
      // Sorting would hide a broken log, and might put a request after its own follow-up.
      if index > 0 and event.at < events[index - 1].at { fail Problem.out_of_order(session, index) }
      busy.push(Span { from: event.at, to: event.at })
    }
  }

  timeline = Timeline.new(busy, options.max_silence else end_of_time)
  steps = sessions.map(events => Frozen.of(events.map(event => step_for(event, timeline))))
  Plan { events: sessions, steps, timeline }
}

// Returns the time from the first event to the last, at a speed of 1.
pub fn Plan.length(self) -> Duration { @timeline.length() }

fn step_for<T: Owned>(event: Event<T>, timeline: Timeline) -> Step {
  Step { at: event.at, offset: timeline.offset(event.at) }
}
