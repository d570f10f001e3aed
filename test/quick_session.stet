// Checks on the real clock that a quick session is as punctual beside 20,000 slow ones as it is
// alone. On an idle machine, the worst lateness that this prints is a few milliseconds at most.

import pace { Event, Plan }
import tasks
import pace/live

const crowd = 20_000
const quick_events = 20_000
const allowance = 2ms

// A machine can turn busy between two plays, but slow sessions that delay others do so every time.
const attempts = 3

// A payload is how long its send takes, or none if it returns at once.
shared port Show = live.Player<Duration?>
shared port Delays = Samples { add, summary }

type Samples { delays: List<Duration> = [] }

data Summary { median: Duration, worst: Duration }

fn Samples.add(edit self, delay: Duration) { @delays.push(delay) }

fn Samples.summary(self) -> Summary {
  if @delays.size != quick_events { panic("an event was lost or repeated") }
  sorted = @delays.sorted()
  Summary { median: sorted[quick_events / 2], worst: sorted[quick_events - 1] }
}

fn quick_lateness(slow_sessions: Size) -> Summary {
  var sessions = List<List<Event<Duration?>>>()
  for number in 0..slow_sessions {
    sessions.push([Event { at: Moment.epoch() + number * 25us, payload: 2s }])
  }

  sessions.push(List.filled_by(quick_events, index => Event {
    at: Moment.epoch() + 500ms + index * 50us,
    payload: none,
  }))

  with Show = live.Player.new(Plan.new(sessions)), Delays = Samples {} {
    live.play(Show, release => match release.payload {
      some(time) => _ = tasks.sleep(time)
      none => Delays.add(release.lateness.original)
    })

    Delays.summary()
  }
}

fn main() {
  for _ in 0..attempts {
    (alone, crowded) = (quick_lateness(0), quick_lateness(crowd))
    Console.print("alone, the median lateness is {alone.median} and the worst {alone.worst}")
    Console.print("in a crowd, they're {crowded.median} and {crowded.worst}")

    // The worst when alone shows how busy the machine is, and a few stalls don't move a median.
    if crowded.median <= alone.worst + allowance { return }
  }

  panic("slow sessions delay a quick one")
}
