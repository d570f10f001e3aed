// Checks on the real clock that there's no limit on sends in flight, which slow ones could use up.
// No slow call is answered until a quick session has finished, so this needs no exact timing.
// A test can't do this job, since it passes even if a response doesn't wake `play`.

import pace { Event, Plan, Wait }
import tasks
import pace/live

// On most machines, this is more than a pool of tasks allows by default.
const crowd = 20_000
const quick_calls = 5
const all_calls = crowd + quick_calls

shared port Show = live.Player<Text>
shared port Calls = Counter { add, total }

type Counter { count: Int = 0 }

fn Counter.add(edit self) { @count += 1 }

fn Counter.total(self) -> Int { @count }

fn recording() -> List<List<Event<Text>>> {
  slow: List<Event<Text>> = [Event { at: Moment.epoch(), payload: "slow" }]
  var sessions = List.filled(crowd, slow)
  sessions.push(List.filled_by(quick_calls, index => Event {
    at: Moment.epoch() + (index + 1) * 1ms,
    payload: "quick",
    wait: if index > 0 { Wait { think: 1ms } } else { none },
  }))

  sessions
}

fn main() {
  all_begun = tasks.Notify.new()
  deadline = Clock.monotonic() + 30s
  with Show = live.Player.new(Plan.new(recording())), Calls = Counter {} {
    live.play(Show, release => {
      Calls.add()
      if Calls.total() == all_calls { all_begun.wake_all() }
      if release.payload == "quick" {
        _ = tasks.sleep(5ms)
      } else if not all_begun.wait_until(
        deadline - Clock.monotonic(),
        () => Calls.total() == all_calls,
      ) {
        panic("only {Calls.total()} of {all_calls} calls began while the slow ones were in flight")
      }
    })

    if Calls.total() != all_calls { panic("an event was lost") }
    Console.print("a session finished beside {crowd} slow calls")
  }
}
