// Examples of dropping a session's next event in a replay that the caller drives.

import pace { DropRefused, Event, EventId, Lateness, NotReleased, Options, Replay, Speed, Target }
import ../helpers { dependent, event, live_at, recorded }
import ./driving { counts, drive, opening, slip, slipper, start }

// Drops in session 0, and returns the event's index and lap.
fn drop_at(edit replay: Replay<Text>, now: Duration) -> (Size, Size) {
  id = replay.drop_next(0, live_at(now))
  expect id.session == 0
  (id.index, id.lap)
}

fn two_sessions() -> List<List<Event<Text>>> {
  [[event(0s, "a"), event(10s, "b"), event(20s, "c")], [event(12s, "x")]]
}

fn shopper() -> List<Event<Text>> {
  [event(0s, "search"), dependent(10s, "buy", think: 8s), event(12s, "leave"), event(16s, "ping")]
}

test "a dropped event is never released, is counted as skipped, and has its response ignored" {
  var replay = start(two_sessions())
  _ = drive(edit replay, until: 5s)
  expect drop_at(edit replay, 5s) == (1, 0)

  replay.respond(EventId { ..opening, index: 1 }, live_at(11s))
  expect replay.respond(EventId { ..opening, index: 2 }, live_at(11s)) fails NotReleased { .. }
  expect drive(edit replay) == "x 12s, c 20s" and counts(replay) == [(2, 1), (1, 0)]
}

test "a stalled session goes on at once, or at its place in the plan, and any delay is slip" {
  (speed, now, expected) = each(
    (1, 30s, "leave 30s (18s late), ping 34s (18s late)"),
    (1, 5s, "leave 12s, ping 16s"),
    (2, 15s, "leave 15s (9s late), ping 17s (9s late)"),
  )

  var replay = start([shopper()], speed: Speed.units(speed * 1_000_000))
  _ = drive(edit replay, answers: :all_but("search"))
  expect drop_at(edit replay, now) == (1, 0)

  before = drive(edit replay, until: 32s)
  replay.respond(opening, live_at(32s))
  expect [before, drive(edit replay)].filter(part => part != "").join(", ") == expected
}

test "a drop clears carried slip, and keeps the worst lateness" {
  var replay = start([slipper()])
  slip(edit replay)
  expect drop_at(edit replay, 8s) == (2, 0)

  row = replay.report(live_at(8s))[0]
  expect row.slip == 0s and row.worst == Lateness { original: 5s, slipped: 0s }
  expect drive(edit replay) == "d 20s"
}

test "a paused replay stays paused through a drop" {
  var replay = start([shopper()])
  _ = drive(edit replay, answers: :all_but("search"))
  replay.pause(live_at(20s))
  expect drop_at(edit replay, 25s) == (1, 0)
  expect replay.status() == :paused and replay.next(live_at(30s)) is none

  replay.resume(live_at(40s))
  expect drive(edit replay) == "leave 40s (8s late), ping 44s (8s late)"
}

test "after a drop of a lap's last event, the next lap begins with no gap" {
  var replay = start([copy shopper()[..2]], Options { repeat: :times(2), lap_gap: 5s })
  _ = drive(edit replay, answers: :all_but("search"))
  expect drop_at(edit replay, 30s) == (1, 0)
  expect drive(edit replay, answers: :all_but("search")) == "search 30s (15s late)"

  replay.respond(EventId { ..opening, lap: 1 }, live_at(32s))
  expect drive(edit replay) == "buy 40s (15s late)"
}

test "a drop can finish a replay, and another is then refused" {
  var replay = start([copy shopper()[..2]])
  _ = drive(edit replay, answers: :all_but("search"))
  expect drop_at(edit replay, 30s) == (1, 0)
  expect replay.status() == :finished and counts(replay) == [(1, 1)]
  expect replay.report(live_at(30s))[0].slip == 0s
  expect replay.drop_next(0, live_at(30s)) fails :finished
  expect replay.drop_next(1, live_at(30s)) fails :no_such_session
}

test "a session that a drop finishes has no slip, whatever it carried" {
  var replay = start([copy slipper()[..3]])
  slip(edit replay)
  _ = drop_at(edit replay, 8s)
  row = replay.report(live_at(1h))[0]
  expect row.state == :finished and row.slip == 0s and row.worst.original == 5s
}

test "a refused drop doesn't even move the clock" {
  var replay = start([[], shopper()], Options { repeat: :endless })
  expect replay.drop_next(0, live_at(1h)) fails :finished
  expect replay.drop_next(each(2, Size.largest()), live_at(1h)) fails :no_such_session
  expect drive(edit replay, until: 10s) == "search 0s, buy 10s"
}

test "a skip with whole sessions takes a dropped event as a skipped one" {
  (whole_sessions, expected) = each((true, "x 10s"), (false, "x 10s, c 18s"))
  var replay = start(two_sessions())
  _ = drive(edit replay, until: 5s)
  _ = drop_at(edit replay, 5s)
  replay.skip_to(Target { at: recorded(8s), whole_sessions }, live_at(6s))
  expect drive(edit replay) == expected and replay.status() == :finished
}

test "a skip clears the slip that a drop left" {
  var replay = start([shopper()], Options { repeat: :times(2), lap_gap: 20s })
  _ = drive(edit replay, answers: :all_but("search"))
  _ = drop_at(edit replay, 30s)
  expect replay.report(live_at(30s))[0].slip == 18s

  replay.skip_to(Target { at: recorded(0s), lap: 1 }, live_at(30s))
  expect drive(edit replay) == "search 30s, buy 40s, leave 42s, ping 46s"
}

test "an overdue event can be dropped, and a drop with an old time acts at the newer one" {
  var replay = start(two_sessions())
  expect replay.drop_next(1, live_at(15s)) == EventId { session: 1, index: 0 }
  expect drop_at(edit replay, 1s) == (0, 0)
  expect drive(edit replay) == "b 15s (5s late), c 25s (5s late)"
}

test "drops can run laps ahead of the replay, and a skip then counts none of them again" {
  var replay = start(two_sessions(), Options { repeat: :times(2), lap_gap: 5s })
  for count in 0..4 { expect drop_at(edit replay, 0s) == (count % 3, count / 3) }

  replay.skip_to(Target { at: recorded(5s), lap: 1 }, live_at(0s))
  expect drive(edit replay) == "b 5s, x 7s, c 15s" and counts(replay) == [(2, 4), (1, 1)]
}

test "an event whose request is dropped goes with it, and so on down the chain" {
  var replay = start([shopper() + [dependent(20s, "pay", think: 1s, request: 1)]])
  expect drop_at(edit replay, 0s) == (0, 0) and counts(replay) == [(0, 3)]
  expect drop_at(edit replay, 0s) == (2, 0) and counts(replay) == [(0, 4)]
  expect drive(edit replay) == "ping 16s" and replay.status() == :finished
}

test "the event after a drop still waits for a released request's response, and thinks" {
  var replay = start([copy shopper()[..2] + [dependent(12s, "rate", think: 3s, request: 0)]])
  _ = drive(edit replay, answers: :all_but("search"))
  _ = drop_at(edit replay, 30s)
  expect replay.status() == :waiting

  replay.respond(opening, live_at(32s))
  expect drive(edit replay) == "rate 35s (23s late)"
}

expect DropRefused.all.map(reason => "{reason}")
  == ["the replay has no such session", "the session is finished"]
