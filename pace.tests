import ./helpers { event, live, recorded }

fn start(
  take sessions: List<List<Event<Text>>>,
  speed: Speed = 1,
  options: Options = Options {},
) -> Replay<Text> {
  Replay.new(Plan.new(sessions, options), live(0s), speed)
}

fn Replay.release<T: Owned + Copy>(edit self, at: Duration) -> Release<T> {
  @next(live(at)) else panic("nothing is due at {at}")
}

// Releases each event just when it's due, for as long as one is, and says when each came out.
fn play_on(edit replay: Replay<Text>) -> Text {
  var lines = List<Text>()
  while replay.status() is :due(time) {
    expect replay.next(time - 1us) is none
    release = replay.release(time - live(0s))
    expect release.lateness.slipped == 0s
    lines.push("{release.payload} {time - live(0s)}")
  }

  lines.join(", ")
}

test "sessions are interleaved at the chosen speed" {
  var replay = start([[event(10s, "a"), event(16s, "b")], [], [event(12s, "x")]], 2)
  expect play_on(edit replay) == "a 0s, x 1s, b 3s"
  expect replay.status() == :finished and replay.next(live(1h)) is none
}

test "an empty recording is finished at once" {
  expect start([]).status() == :finished and start([[]]).status() == :finished
}

test "nothing comes out before a start that's still to come" {
  var replay = start([[event(0s, "a")]])
  expect replay.next(live(-1s)) is none and replay.status() == :due(live(0s))
}

test "events keep their recorded order when all the silences are cut out" {
  sessions: List<List<Event<Text>>> = [
    [event(2s, "b"), event(2s, "c")],
    [event(1s, "a"), event(2s, "d")],
  ]
  var replay = start(sessions, options: Options { max_silence: 0s })
  expect play_on(edit replay) == "a 0s, b 0s, c 0s, d 0s"
}

test "a change of speed or a pause moves only what's still to come" {
  var replay = start([[event(0s, "a"), event(10s, "b")]])
  _ = replay.release(0s)
  replay.set_speed(4, live(2s))
  replay.pause(live(3s))
  expect replay.status() == :paused and replay.next(live(50s)) is none
  expect replay.live_time(recorded(6s)) == live(3s) and replay.live_time(recorded(7s)) is none

  replay.set_speed(0.5, live(55s))
  replay.resume(live(60s))
  expect replay.speed() == 0.5 and replay.live_time(recorded(1s)) == live(1s)
  expect play_on(edit replay) == "b 68s"
}

test "asking late shows as lateness, but a pause doesn't" {
  var replay = start([[event(0s, "a"), event(5s, "b")]])
  replay.pause(live(2s))
  expect replay.next(live(2s)) is none

  replay.resume(live(100s))
  expect replay.release(101s).lateness == Lateness { original: 3s, slipped: 3s }
  expect play_on(edit replay) == "b 103s"
}
