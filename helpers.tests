import ./plan { Event, Wait }

pub fn recorded(since_start: Duration) -> Moment {
  Moment.from_seconds(1_700_000_000) + since_start
}

pub fn event(at: Duration, name: Str) -> Event<Text> { Event { at: recorded(at), payload: name } }

pub fn dependent(at: Duration, name: Str, think: Duration, request: Size? = none) -> Event<Text> {
  Event { at: recorded(at), payload: name, wait: Wait { think, request } }
}

pub fn live_at(since_start: Duration) -> MonotonicTime {
  MonotonicTime.distant_past() + 1000h + since_start
}
