// Replays an hour of a shop's traffic in about four seconds. The pretend server is slow to answer
// one search, so Ann falls behind and Bob doesn't.

import pace { Event, Options, Plan, Wait }
import tasks
import pace/live

shared port Show = live.Player<Text>

const names: List<Text> = ["Ann", "Bob"]

fn at(since_opening: Duration) -> Moment { Moment.from_seconds(1_800_000_000) + since_opening }

fn recording() -> List<List<Event<Text>>> {
  [
    [
      Event { at: at(0s), payload: "GET /search?q=kettle" },
      Event { at: at(6s), payload: "GET /kettles/7", wait: Wait { think: 5s } },
      Event { at: at(10s), payload: "POST /basket", wait: Wait { think: 3s } },
    ],
    [
      Event { at: at(2s), payload: "GET /" },
      Event { at: at(8s), payload: "GET /offers", wait: Wait { think: 5s } },
      Event { at: at(1h), payload: "GET /orders" },
    ],
  ]
}

fn call_server(request: Str) {
  _ = tasks.sleep(if request.contains("search") { 1.7s } else { 50ms })
}

fn seconds(time: Duration) -> Text { "{time.float_seconds().to_fixed(1)}s" }

fn main() {
  plan = Plan.new(recording(), Options { max_silence: 5s })
  start = Clock.monotonic()
  with Show = live.Player.new(plan, speed: 5) {
    live.play(Show, release => {
      late = release.lateness
      Console.print(
        "{seconds(Clock.monotonic() - start)}  {names[release.id.session]}  {release.payload.pad_end(20)}"
          + "  late by {seconds(late.original)} ({seconds(late.slipped)} after slipping)"
      )

      call_server(release.payload)
    })

    for session, report in Show.report() {
      Console.print("{names[session]} sent {report.released} and slipped {seconds(report.slip)}")
    }
  }
}
