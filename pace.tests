import ./helpers { dependent, event, live_at, recorded }
import ./tests/driving { clock, drive, opening, start }

fn Replay.release<T: Owned + Copy>(edit self, at: Duration) -> Release<T> {
  @next(live_at(at)) else panic("nothing is due at {at}")
}

test "sessions are interleaved at the chosen speed" {
  var replay = start([[event(10s, "a"), event(16s, "b")], [], [event(12s, "x")]], speed: 2)
  expect drive(edit replay, answers: :nothing) == "a 0s, x 1s, b 3s"
  expect replay.status() == :finished and replay.next(live_at(1h)) is none
}

test "an empty recording is finished at once" {
  expect start([]).status() == :finished and start([[]]).status() == :finished
}

test "nothing comes out before a start that's still to come" {
  var replay = start([[event(0s, "a")]])
  expect replay.next(live_at(-1s)) is none and replay.status() == :due(live_at(0s))
}

test "events tie only if they're due together before rounding to a microsecond" {
  (speed, expected) =
    each((1, "a 0, b 1000000, c 1000000, x 1000000"), (3, "a 0, b 333334, x 333334, c 333334"))

  var replay = start(
    [[event(0s, "a"), event(1s, "b"), dependent(1s, "c", think: 0s)], [event(1s, "x")]],
    speed: Speed.units(speed * 1_000_000),
  )

  var lines = List<Text>()
  while replay.status() is :due(time) {
    release = replay.release(time - live_at(0s))
    replay.respond(release.id, time)
    lines.push("{release.payload} {(time - live_at(0s)).micros()}")
  }

  expect lines.join(", ") == expected
}

test "events keep their recorded order when all the silences are cut out" {
  sessions: List<List<Event<Text>>> = [
    [event(2s, "b"), event(2s, "c")],
    [event(1s, "a"), event(2s, "d")],
  ]
  var replay = start(sessions, Options { max_silence: 0s })
  expect drive(edit replay, answers: :nothing) == "a 0s, b 0s, c 0s, d 0s"
}

test "a change of speed or a pause moves only what's still to come" {
  var replay = start([[event(0s, "a"), event(10s, "b")]])
  _ = replay.release(0s)
  replay.set_speed(4, live_at(2s))
  replay.pause(live_at(3s))
  expect replay.status() == :paused and replay.next(live_at(50s)) is none
  expect replay.live_time(recorded(6s)) == live_at(3s) and replay.live_time(recorded(7s)) is none

  replay.set_speed(0.5, live_at(55s))
  replay.resume(live_at(60s))
  expect replay.speed() == 0.5 and replay.live_time(recorded(1s)) == live_at(1s)
  expect drive(edit replay, answers: :nothing) == "b 68s"
}

test "asking late shows as lateness, but a pause doesn't" {
  var replay = start([[event(0s, "a"), event(5s, "b")]])
  replay.pause(live_at(2s))
  expect replay.next(live_at(2s)) is none

  replay.resume(live_at(100s))
  expect replay.release(101s).lateness == Lateness { original: 3s, slipped: 3s }
  expect drive(edit replay, answers: :nothing) == "b 103s"
}

// The response to "open" was recorded at 2s.
fn shopper() -> List<Event<Text>> {
  [event(0s, "open"), dependent(6s, "buy", think: 4s), event(8s, "leave")]
}

test "a slow response delays the rest of its session, and no other" {
  var replay = start([shopper(), [event(4s, "x"), event(12s, "y")]], speed: 2)
  expect drive(edit replay, answers: :nothing) == "open 0s, x 2s, y 6s"
  expect replay.status() == :waiting

  replay.respond(opening, live_at(10s))
  expect replay.status() == :due(live_at(12s))
  expect replay.release(12.5s).lateness == Lateness { original: 9.5s, slipped: 0.5s }
  expect drive(edit replay, answers: :nothing) == "leave 13s (9s late)"
}

test "a quick response doesn't put a session ahead of the plan" {
  var replay = start([shopper()])
  _ = replay.release(0s)
  replay.respond(opening, live_at(1ms))
  expect drive(edit replay, answers: :nothing) == "buy 6s, leave 8s"
}

test "a quick response makes up for an earlier slip" {
  var replay = start([[event(0s, "a"), dependent(4s, "b", 1s), dependent(8s, "c", 1s)]])
  replay.respond(replay.release(0s).id, live_at(5s))
  second = replay.release(6s)
  replay.respond(second.id, live_at(6.5s))
  expect second.lateness.original == 2s and drive(edit replay, answers: :nothing) == "c 8s"
}

test "a think time stops for a pause, and follows a change of speed" {
  var replay = start([shopper()])
  _ = replay.release(0s)
  replay.pause(live_at(10s))
  replay.respond(opening, live_at(15s))
  replay.resume(live_at(20s))
  replay.set_speed(3, live_at(21s))
  expect drive(edit replay, answers: :nothing)
    == "buy 22s (6s late), leave 22.666667s (4.666667s late)"
}

test "an event waits for the response that it names, even one that came early" {
  var replay =
    start([[event(0s, "page"), event(1s, "ping"), dependent(3s, "click", 2.5s, request: 0)]])
  page = replay.release(0s)
  if each(true, false) {
    replay.respond(page.id, live_at(0.9s))
    expect drive(edit replay, answers: :nothing) == "ping 1s, click 3.4s (400ms late)"
  } else {
    replay.respond(replay.release(1s).id, live_at(1s))
    expect replay.status() == :waiting
  }
}

test "only the first response counts, and only for an event that was released" {
  var replay = start([shopper()])
  expect replay.respond(opening, live_at(0s)) fails NotReleased { .. }
  expect replay.respond(EventId { ..opening, session: 1 }, live_at(0s)) fails NotReleased { .. }

  _ = replay.release(0s)
  replay.respond(opening, live_at(3s))
  replay.respond(opening, live_at(5s))
  expect drive(edit replay, answers: :nothing) == "buy 7s (1s late), leave 9s (1s late)"
}

test "laps follow one another, with the gap between them" {
  options = Options { repeat: :times(2), lap_gap: 2s }
  var replay = start([[event(0s, "a")], [event(4s, "x")]], options, speed: 2)
  expect replay.live_time(recorded(4s), lap: 1) == live_at(5s)
  expect drive(edit replay, answers: :nothing) == "a 0s, x 2s, a 3s, x 5s"
    and replay.status() == :finished
}

test "with no gap, a lap still ends before the next begins" {
  var replay = start([[event(0s, "a")], [event(4s, "x")]], Options { repeat: :times(2) })
  expect drive(edit replay, answers: :nothing) == "a 0s, x 4s, a 4s, x 8s"
}

test "a session that slipped starts its next lap on plan if it can" {
  options = Options { repeat: :times(2), lap_gap: 1s }
  var replay = start([shopper(), [event(20s, "x")]], options)
  (response, expected) = each(
    (5s, "buy 9s (3s late), leave 11s (3s late), x 20s, open 21s, x 41s"),
    (17s, "x 20s, buy 21s (15s late), leave 23s (15s late), open 24s (3s late), x 41s"),
  )

  replay.respond(replay.release(0s).id, live_at(response))
  expect drive(edit replay, answers: :nothing) == expected
}

test "a response from an earlier lap doesn't stand in for this lap's" {
  var replay = start([shopper()], Options { repeat: :endless })
  replay.respond(replay.release(0s).id, live_at(2s))
  expect drive(edit replay, answers: :nothing) == "buy 6s, leave 8s, open 8s"

  replay.respond(opening, live_at(9s))
  expect replay.status() == :waiting
  expect replay.respond(EventId { ..opening, lap: 2 }, live_at(9s)) fails NotReleased { .. }

  replay.respond(EventId { ..opening, lap: 1 }, live_at(11s))
  expect drive(edit replay, answers: :nothing)
    == "buy 15s (1s late), leave 17s (1s late), open 17s (1s late)"
}

test "a lap that no clock could reach is in the distant future" {
  options = Options { repeat: :endless, lap_gap: forever }
  replay = start([shopper()], options, speed: each(1, Speed.units(Int.max_value())))
  expect replay.live_time(recorded(0s), Size.largest()) == MonotonicTime.distant_future()
}

test "the longest lap gap doesn't make a session slip" {
  options = Options { repeat: :times(2), lap_gap: tempo.end_of_time }
  var replay = start([[event(0s, "a"), event(1h, "b")]], options, speed: 1024)
  _ = drive(edit replay, answers: :nothing)
  expect replay.status() == :finished
  expect replay.report(live_at(0s))[0].worst == Lateness { original: 0s, slipped: 0s }
}

test "a stalled session's slip grows while it waits, but not while the replay is paused" {
  var replay = start([shopper(), [event(60s, "x")], []], speed: 2)
  _ = replay.release(0s)
  expect replay.report(live_at(0s)).map(row => row.state) == [:waiting, :scheduled, :finished]
  expect replay.report(live_at(1s)).map(row => row.slip) == [0s, 0s, 0s]
  expect replay.report(live_at(4s)).map(row => row.slip) == [3s, 0s, 0s]

  replay.pause(live_at(5s))
  expect replay.report(live_at(1h))[0].slip == 4s
}

test "a finished session keeps its last slip and its worst lateness against each plan" {
  var replay = start([shopper()])
  replay.respond(replay.release(1s).id, live_at(5s))
  expect replay.release(9.5s).lateness.slip() == 3s
  _ = replay.release(11s)
  worst = Lateness { original: 3.5s, slipped: 1s }
  expect replay.report(live_at(1h))
    == [SessionReport { state: :finished, released: 3, slip: 3s, worst }]
}

test "a change of speed scales a slip, but not the worst lateness so far" {
  var replay = start([[event(0s, "a"), dependent(10s, "b", think: 8s), event(20s, "c")]], speed: 10)
  replay.respond(replay.release(0s).id, live_at(1s))
  expect replay.status() == :due(live_at(1.8s))

  replay.respond(replay.release(1.8s).id, live_at(1.8s))
  expect replay.report(live_at(1.8s))[0].slip == 800ms

  replay.set_speed(1, live_at(1.8s))
  row = replay.report(live_at(1.8s))[0]
  expect row.slip == 8s and row.worst.original == 800ms
  expect replay.status() == :due(live_at(11.8s))
  expect replay.release(11.8s).lateness == Lateness { original: 8s, slipped: 0s }
}

test "the recorded time stays at a lap's last event between laps, and after the end" {
  options = Options { repeat: :times(2), lap_gap: 2s }
  replay = start([[event(10s, "a")], [event(14s, "x")]], options, speed: 2)
  expect [-1s, 1s, 2s, 2.9s].map(now => clock(replay, now))
    == [(10s, 0), (12s, 0), (14s, 0), (14s, 0)]
  expect [3s, 4s, 1h].map(now => clock(replay, now)) == [(10s, 1), (12s, 1), (14s, 1)]
}

test "of the recorded times that share a place, the replay is at the latest" {
  options = Options { max_silence: 2s, repeat: :times(2) }
  replay = start([[event(0s, "a"), event(1h, "b"), event(2h, "c")]], options)
  expect [1s, 2s, 3s, 4s].map(now => clock(replay, now))
    == [(1s, 0), (1h, 0), (1h + 1s, 0), (0s, 1)]

  instant = start([[event(0s, "a"), event(1h, "b")]], Options { ..options, max_silence: 0s })
  expect clock(instant, 0s) == (1h, 1)
}

test "the recorded time is rounded down, and stands in a pause" {
  var replay = start([[event(0s, "a"), event(1s, "b")]], speed: 0.3)
  expect clock(replay, 9us) == (2us, 0)

  replay.pause(live_at(1s))
  expect clock(replay, 1h) == (300ms, 0)
}

test "a recording with no events has no recorded time" {
  options = Options { repeat: each(:times(1), :endless), lap_gap: each(0s, 1s) }
  expect start([[]], options).recorded_time(live_at(1h)) is none
}

test "the recorded time stops at the last lap that can be named" {
  options = Options { repeat: each(:endless, :times(Int.max_value())) }
  replay = start([[event(0s, "a"), event(1us, "b")]], options, Speed.units(Int.max_value()))
  expect clock(replay, 1h) == (1us, Size.largest())
}
