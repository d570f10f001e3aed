// Examples of skipping ahead in a replay that the caller drives.

import pace { Event, EventId, Lateness, NotReleased, Options, Replay, SkipRefused, Speed, Target }
import ../helpers { dependent, event, live_at, recorded }
import ./driving { clock, counts, drive, opening, slip, slipper, start }

test "a skip goes on from its target at the same speed, and the plan follows it" {
  var replay = start([List.filled_by(5, index => event(index * 10s, "e{index}"))], speed: 2)
  expect drive(edit replay, until: 6s) == "e0 0s, e1 5s" and clock(replay, 6s) == (12s, 0)

  replay.skip_to(Target { at: recorded(30s) }, live_at(6s))
  expect clock(replay, 7s) == (32s, 0) and clock(replay, 12s) == (40s, 0)
  expect drive(edit replay) == "e3 6s, e4 11s" and counts(replay) == [(4, 1)]
  expect [10s, 20s, 30s, 40s].map(at => replay.live_time(recorded(at)))
    == [live_at(5s), live_at(6s), live_at(6s), live_at(11s)]
}

fn shop() -> List<List<Event<Text>>> {
  [
    [
      event(0s, "login"),
      dependent(10s, "view", think: 8s),
      event(20s, "poll"),
      dependent(30s, "buy", think: 5s, request: 1),
      dependent(35s, "tick", think: 4s, request: 2),
    ],
    [event(25s, "browse")],
  ]
}

test "an event whose request is skipped is skipped at once, and a response to it is ignored" {
  var replay = start(shop())
  replay.skip_to(Target { at: recorded(15s) }, live_at(0s))
  expect counts(replay) == [(0, 3), (0, 0)]

  for index in [0, 1, 3] { replay.respond(EventId { ..opening, index }, live_at(0s)) }
  expect replay.respond(EventId { ..opening, index: 2 }, live_at(0s)) fails NotReleased { .. }
  expect drive(edit replay) == "poll 5s, browse 10s, tick 20s"
  expect replay.status() == :finished and counts(replay) == [(2, 3), (1, 0)]
}

test "with whole sessions, one that has a skipped event sits out the rest of that lap only" {
  var replay = start(shop(), Options { repeat: :times(2), lap_gap: 5s })
  replay.skip_to(Target { at: recorded(15s), whole_sessions: true }, live_at(0s))
  expect counts(replay) == [(0, 5), (0, 0)]
  expect drive(edit replay)
    == "browse 10s, login 25s, view 35s, poll 45s, browse 50s, buy 55s, tick 60s"
}

test "with whole sessions, one that has no skipped event goes on" {
  var replay = start(shop())
  _ = drive(edit replay, until: 12s)
  replay.skip_to(Target { at: recorded(15s), whole_sessions: true }, live_at(12s))
  expect drive(edit replay) == "poll 17s, browse 22s, buy 27s, tick 32s"
  expect counts(replay) == [(5, 0), (1, 0)]
}

test "with whole sessions, an earlier skip counts, but only in the target's lap" {
  var replay = start(shop(), Options { repeat: :times(2), lap_gap: 5s })
  replay.skip_to(Target { at: recorded(15s) }, live_at(0s))
  expect drive(edit replay, until: 5s) == "poll 5s"

  (at, lap) = each((21s, 0), (0s, 1))
  replay.skip_to(Target { at: recorded(at), lap, whole_sessions: true }, live_at(5s))
  expect counts(replay)[0] == (1, 4)

  _ = drive(edit replay)
  expect counts(replay)[0] == (6, 4)
}

fn searcher() -> List<Event<Text>> {
  [event(0s, "search"), dependent(10s, "buy", think: 8s), event(12s, "leave")]
}

test "skipped time isn't think time" {
  var replay = start([searcher()])
  _ = drive(edit replay, answers: :all_but("search"))
  replay.respond(opening, live_at(1s))
  replay.skip_to(Target { at: recorded(9s) }, live_at(3s))
  expect replay.live_time(recorded(10s)) == live_at(4s)
  expect drive(edit replay) == "buy 9s (5s late), leave 11s (5s late)"
}

test "a skip doesn't end the wait for a response" {
  var replay = start([searcher()])
  _ = drive(edit replay, answers: :all_but("search"))
  replay.skip_to(Target { at: recorded(9s) }, live_at(3s))
  expect replay.status() == :waiting and replay.next(live_at(5s)) is none

  replay.respond(opening, live_at(5s))
  expect drive(edit replay) == "buy 13s (9s late), leave 15s (9s late)"
}

test "a skip clears carried slip, and keeps the worst lateness" {
  var replay = start([slipper()])
  slip(edit replay)
  replay.skip_to(Target { at: recorded(15s) }, live_at(8s))
  row = replay.report(live_at(8s))[0]
  expect row.skipped == 1 and row.slip == 0s and row.worst == Lateness { original: 5s, slipped: 0s }

  replay.respond(EventId { ..opening, index: 2 }, live_at(9s))
  expect drive(edit replay) == "d 13s"
}

test "an event that's waiting is skipped, and its request's response is still accepted" {
  var replay = start([slipper()])
  _ = drive(edit replay, answers: :all_but("a"))
  replay.skip_to(Target { at: recorded(15s) }, live_at(8s))
  replay.respond(opening, live_at(10s))
  expect drive(edit replay) == "d 13s" and counts(replay) == [(2, 2)]
}

test "a skip clears slip that's carried from the lap before" {
  options = Options { repeat: :times(2), lap_gap: 2s }
  var replay = start([copy slipper()[..2], [event(6s, "x")]], options)
  slip(edit replay)
  expect replay.status() == :due(live_at(9s))

  replay.skip_to(Target { at: recorded(0s), lap: 1 }, live_at(7s))
  expect drive(edit replay, until: 9s) == "a 7s, b 9s"
}

test "a session that a skip finishes has no slip, and one that had finished keeps its own" {
  var replay = start([copy slipper()[..each(2, 3)], [event(20s, "x")]])
  slip(edit replay)
  replay.skip_to(Target { at: recorded(15s) }, live_at(8s))
  row = replay.report(live_at(8s))[0]
  expect row.state == :finished and row.slip == if row.skipped == 0 { 5s } else { 0s }
}

test "an unmarked event keeps its distance from the last release, across a skipped event" {
  var replay = start([
    [
      event(0s, "a"),
      event(1s, "gone"),
      dependent(6s, "b", think: 5s, request: 0),
      dependent(7s, "gone too", think: 1s, request: 1),
      event(9s, "c"),
    ],
  ])

  _ = drive(edit replay, until: 0s)
  replay.skip_to(Target { at: recorded(4s) }, live_at(0s))
  expect drive(edit replay) == "b 5s (3s late), c 8s (3s late)"
}

test "a paused replay stays paused, and a target in a cut silence has the place of the cut" {
  var replay =
    start([[event(0h, "a"), event(1h, "b"), event(2h, "c")]], Options { max_silence: 2s })
  _ = drive(edit replay, until: 1s)
  replay.pause(live_at(1s))
  replay.skip_to(Target { at: recorded(90m) }, live_at(5s))
  expect replay.status() == :paused and clock(replay, 5s) == (2h, 0) and counts(replay) == [(1, 1)]

  replay.resume(live_at(9s))
  expect drive(edit replay) == "c 9s" and replay.live_time(recorded(1h)) == live_at(1s)
}

test "events that share a place are skipped by their recorded times" {
  var replay =
    start([[event(0h, "a"), event(1h, "b"), event(2h, "c")]], Options { max_silence: 0s })
  replay.skip_to(Target { at: recorded(1h) }, live_at(0s))
  replay.skip_to(Target { at: recorded(0h) }, live_at(0s))
  expect drive(edit replay) == "b 0s, c 0s"
}

fn looped_hour() -> Replay<Text> {
  start([[event(0m, "a"), event(60m, "b")]], Options { repeat: :times(2), lap_gap: 30m })
}

test "a target past the end of its lap goes to that end, and not into the gap" {
  var replay = looped_hour()
  expect drive(edit replay, until: 55m) == "a 0s"

  replay.skip_to(Target { at: recorded(65m) }, live_at(55m))
  expect clock(replay, 55m) == (60m, 0)
  expect drive(edit replay) == "a {85m}, b {145m}" and counts(replay) == [(3, 1)]
}

test "between laps, any target in the last one is behind, but a skip can name the next" {
  var replay = looped_hour()
  expect drive(edit replay, until: 70m) == "a 0s, b {60m}" and clock(replay, 70m) == (60m, 0)
  expect replay.skip_to(Target { at: recorded(70m) }, live_at(70m)) fails :behind

  replay.skip_to(Target { at: recorded(0m), lap: 1 }, live_at(70m))
  expect drive(edit replay) == "a {70m}, b {130m}" and counts(replay) == [(4, 0)]
}

test "a target before the recording skips nothing at the start, and is behind after that" {
  var replay = looped_hour()
  target = Target { at: recorded(-1h) }
  replay.skip_to(target, live_at(0s))
  expect drive(edit replay, until: 1s) == "a 0s" and counts(replay) == [(1, 0)]
  expect replay.skip_to(target, live_at(1s)) fails :behind
}

fn three() -> List<Event<Text>> { [event(0s, "a"), event(1s, "b"), event(2s, "c")] }

test "a skip can jump a billion laps" {
  var replay = start([three()], Options { repeat: :endless, lap_gap: 1s })
  lap = 1_000_000_000
  _ = drive(edit replay, until: 0.5s)
  replay.skip_to(Target { at: recorded(1s), lap }, live_at(0.5s))
  expect counts(replay) == [(1, 3_000_000_000)]
  expect drive(edit replay, until: 2s) == "b 500ms, c 1.5s" and clock(replay, 2s) == (2s, lap)
  expect replay.skip_to(Target { at: recorded(2s), lap }, live_at(2s)) fails :behind
}

test "a skip past the last event finishes the replay, but one past the last lap is refused" {
  var replay = start([three()], Options { repeat: :times(3), lap_gap: 1s })
  _ = drive(edit replay, until: 0.5s)
  expect replay.skip_to(Target { at: recorded(0s), lap: 3 }, live_at(0.5s)) fails :no_such_lap

  replay.skip_to(Target { at: recorded(1h), lap: 2 }, live_at(0.5s))
  expect replay.status() == :finished and counts(replay) == [(1, 8)]
}

test "a refused skip gives the first reason that applies, and doesn't even move the clock" {
  var replay = start([three()], Options { repeat: :times(1 << 55), lap_gap: 1s })
  expect replay.skip_to(
    Target { at: recorded(0s), lap: Size.largest() },
    live_at(1h),
  ) fails :no_such_lap
  expect replay.skip_to(Target { at: recorded(2s) }, live_at(2s + 1us)) fails :behind
  expect replay.skip_to(Target { at: recorded(0s), lap: 1 << 54 }, live_at(1h)) fails :too_far
  expect drive(edit replay, until: 2s) == "a 0s, b 1s, c 2s"

  fast = Speed.units(Int.max_value())
  replay.set_speed(fast, live_at(2s))
  expect replay.skip_to(Target { at: recorded(0s), lap: 1 << 54 }, live_at(10h)) fails :behind
}

test "a skip can go just as far as the counts allow" {
  var replay = start([[], [event(0s, "a"), event(1s, "b")]], Options { repeat: :endless })
  expect replay.skip_to(
    Target { at: recorded(0s), lap: each(1 << 54, Size.largest()) },
    live_at(0s),
  ) fails :too_far

  replay.skip_to(Target { at: recorded(1s), lap: (1 << 54) - 1 }, live_at(0s))
  expect drive(edit replay, until: 1s) == "b 0s, a 0s, b 1s, a 1s"
  expect counts(replay) == [(0, 0), (4, (1 << 55) - 1)]
}

test "a skip can go just as far as the clock allows" {
  options = Options { repeat: :endless, lap_gap: (1 << 59) * 1us - 2s }
  var replay = start([three()], options)
  expect replay.skip_to(Target { at: recorded(1us), lap: 1 << 41 }, live_at(0s)) fails :too_far

  replay.skip_to(Target { at: recorded(0s), lap: 1 << 41 }, live_at(0s))
  expect drive(edit replay, until: 1000h) == "a 0s, b 1s, c 2s"
  expect clock(replay, 1h) == (2s, 1 << 41)
}

test "a skip with an old time acts at the newer one" {
  var replay = start([three()])
  _ = drive(edit replay, until: 1s)
  expect replay.skip_to(Target { at: recorded(0.5s) }, live_at(0s)) fails :behind

  replay.skip_to(Target { at: recorded(1.5s) }, live_at(0s))
  expect drive(edit replay) == "c 1.5s"
}

expect SkipRefused.all.map(reason => "{reason}") == [
  "the replay has no such lap",
  "the target is behind where the replay has got to",
  "the target is too far off for the replay's clock or its counts",
]
