// Turns generated values into small, valid recordings, whose times are a few microseconds.

import pace { Event, EventId, Options, RecordedTime, Speed, Target, Wait }

pub type Few = Int where 0 <= it <= 6

// A mark picks the request, and how much of the time since then was spent thinking.
pub data Mark { back: Few, think: u8 }
pub data Drawn { gap: Few, mark: Mark? }

pub type DrawnSession = List<Drawn> where it.size <= 6
pub type DrawnSessions = List<DrawnSession> where it.size <= 4

pub data Settings { max_silence: Few?, shortens_think_times: Bool, more_laps: Few, lap_gap: Few }

pub type Tenths = Int where 1 <= it <= 40

pub const start_time = MonotonicTime.distant_past() + 1h

pub fn speed_of(tenths: Tenths) -> Speed { Speed.units(tenths * 100_000) }

pub fn Settings.options(self) -> Options {
  Options {
    max_silence: @max_silence.map(micros => micros * 1us),
    shortens_think_times: @shortens_think_times,
    repeat: :times(1 + @more_laps),
    lap_gap: @lap_gap * 1us,
  }
}

// Each event's payload is its session's number and its own.
pub fn recording(sessions: DrawnSessions) -> List<List<Event<(Int, Int)>>> {
  List.filled_by(sessions.size, number => {
    var events = List<Event<(Int, Int)>>(), at = Moment.epoch()
    for index, drawn in sessions[number] {
      at += drawn.gap * 1us
      var wait: Wait? = none
      if index > 0 and drawn.mark is some(mark) {
        request = index - 1 - mark.back % index
        think = Int(mark.think) % ((at - events[request].at).micros() + 1)
        wait = Wait { think: think * 1us, request }
      }

      events.push(Event { at, payload: (number, index), wait })
    }

    events
  })
}

// All of a session's events, through every lap.
pub fn ids_in_order(session: Size, events: Size, settings: Settings) -> List<EventId> {
  List.filled_by(events * (1 + settings.more_laps), count => EventId {
    session,
    index: count % events,
    lap: count / events,
  })
}

// A skip's target is given from where the replay is, so that most are accepted.
pub data Leap { micros: Offset, laps: Hop, whole_sessions: Bool }

// The two ways to get past an event without releasing it.
pub type Cut = skip(Leap) | drop_next(Few)

pub type Offset = Int where -2 <= it <= 12
pub type Hop = Int where -1 <= it <= 6

// A later lap is entered some way from its start. Most leaps stay in their lap.
pub fn Leap.target(self, from: RecordedTime?) -> Target {
  here = from else RecordedTime { at: Moment.epoch(), lap: 0 }
  lap = max(0, here.lap + if @laps <= 2 { @laps } else { 0 })
  at = (if lap > here.lap { Moment.epoch() } else { here.at }) + @micros * 1us
  Target { at, lap, whole_sessions: @whole_sessions }
}
