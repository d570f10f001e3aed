// Checks on the real clock that slow responses hold up no other session, however many there are.
// No call is answered until all have begun, so this doesn't depend on the machine's speed.

import pace { Event, Plan }
import tasks
import pace/live

// On most machines, this is more than a pool of tasks allows by default.
const crowd = 20_000

shared port Show = live.Player<Int>
shared port Arrivals = Counter { add, total }

type Counter { count: Int = 0 }

fn Counter.add(edit self) { @count += 1 }

fn Counter.total(self) -> Int { @count }

fn main() {
  session: List<Event<Int>> = [Event { at: Moment.epoch(), payload: 0 }]
  all_arrived = tasks.Notify.new()
  deadline = Clock.monotonic() + 30s
  with Show = live.Player.new(Plan.new(List.filled(crowd, session))), Arrivals = Counter {} {
    live.play(Show, _ => {
      Arrivals.add()
      if Arrivals.total() == crowd { all_arrived.wake_all() }
      if not all_arrived.wait_until(deadline - Clock.monotonic(), () => Arrivals.total() == crowd) {
        panic("only {Arrivals.total()} calls could be in flight at once")
      }
    })

    Console.print("had {Arrivals.total()} calls in flight at once")
  }
}
