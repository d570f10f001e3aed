// Steers a replay of records by hand, and then with the live player. test/importers.sh releases it
// from a project of its own.

import pace { Event, Plan, RecordedTime, Release, Replay, SessionReport, Status, Target, Wait }
import pace/live

data Order { name: Text, count: Int }

const noon = Moment.from_seconds(1_800_014_400)

shared port Show = live.Player<Order>

fn plan() -> Plan<Order> {
  orders: List<Event<Order>> = [
    Event { at: noon, payload: Order { name: "a", count: 1 } },
    Event { at: noon + 10s, payload: Order { name: "b", count: 2 } },
    Event { at: noon + 20s, payload: Order { name: "c", count: 3 } },
    Event { at: noon + 30s, payload: Order { name: "d", count: 4 }, wait: Wait { think: 5s } },
  ]

  Plan.new([orders])
}

fn print_place(status: Status, place: RecordedTime?) {
  if status is :paused and place is some(here) { Console.print("paused at {here.at - noon}") }
}

// The time is rounded down to 10ms, since a real clock is a little late.
fn print_release(release: Release<Order>, time: Duration) {
  Console.print("{release.payload.name} {release.payload.count} at {time.ms() / 10 * 10ms}")
}

fn print_end(status: Status, row: SessionReport) {
  if status is :finished {
    Console.print("finished with {row.released} released and {row.skipped} skipped")
  }
}

fn by_hand() {
  start = Clock.monotonic()
  var replay = Replay.new(plan(), start)
  replay.pause(start)
  replay.set_speed(100, start)
  replay.skip_to(Target { at: noon + 10s }, start)
  _ = replay.drop_next(0, start)
  print_place(replay.status(), replay.recorded_time(start))
  replay.resume(start)
  if replay.live_time(noon + 30s) is some(time) { Console.print("30s plays at {time - start}") }

  while replay.status() is :due(now) and replay.next(now) is some(release) {
    print_release(release, now - start)
    replay.respond(release.id, now)
  }

  print_end(replay.status(), replay.report(start)[0])
}

fn with_the_player() {
  with Show = live.Player.new(plan()) {
    Show.pause()
    Show.set_speed(100)
    Show.skip_to(Target { at: noon + 10s })
    _ = Show.drop_next(0)
    print_place(Show.status(), Show.recorded_time())
    Show.resume()

    start = Clock.monotonic()
    live.play(Show, release => print_release(release, Clock.monotonic() - start))
    print_end(Show.status(), Show.report()[0])
  }
}

fn main() {
  by_hand()
  with_the_player()
}
