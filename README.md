# pace
Releases recorded events on a live clock at any speed, shortening idle gaps and keeping replies and think times in a believable order. It's for demos and load tests. A slow response delays only its own session, and each event says how late it is against both the original plan and the slipped one.

Add it to a project with `stet add PATH_TO_THIS_FOLDER local/pace`. To use `live`, as the first example does, also write `may use Clock, tasks` below the package's entry in your package.stet.

## Playing a recording
```stet
import tasks
import local/pace { Event, Options, Plan, Wait }
import local/pace/live

shared port Show = live.Player<Text>

fn main() {
  noon = Moment.from_seconds(1_800_014_400)
  ann: List<Event<Text>> = [
    Event { at: noon, payload: "search" },
    Event { at: noon + 6s, payload: "buy", wait: Wait { think: 5s } },  // 5s after the response
  ]

  bob: List<Event<Text>> = [Event { at: noon + 1h, payload: "browse" }]
  plan = Plan.new([ann, bob], Options { max_silence: 2s })

  with Show = live.Player.new(plan, speed: 10) {
    live.play(Show, release => {
      Console.print("{release.payload} is {release.lateness.original} late")
      _ = tasks.sleep(500ms)  // Send it here. Returning counts as its response.
    })

    for session, report in Show.report() { Console.print("{session} slipped {report.slip}") }
  }
}
```
The server was recorded answering in 1s, which is 100ms at this speed. It now takes 500ms, so Ann slips by about 400ms, and Bob stays on plan.

While it plays, other tasks can call `Show.pause()`, `resume()`, `set_speed(0.5)`, `status()` and `report()`. To stop early, cancel `play`, as with `tasks.within`. Each event gets a task, with no limit on how many, so give your requests a timeout. demo/main.stet is a longer example.

## Driving it yourself
`live` is a thin layer over `Replay`, which never reads a clock or waits. Use that from your own event loop, or with a pretend clock:
```stet
import local/pace { Event, EventId, Plan, Replay, Wait }

fn main() {
  noon = Moment.from_seconds(1_800_014_400)
  ann: List<Event<Text>> = [
    Event { at: noon, payload: "search" },
    Event { at: noon + 6s, payload: "buy", wait: Wait { think: 5s } },
  ]

  start = Clock.monotonic()
  var replay = Replay.new(Plan.new([ann]), start, speed: 2)
  var now = start, in_flight = Deque<(MonotonicTime, EventId)>()
  while replay.status() is not :finished {
    while in_flight.first() is some((arrival, id)) and arrival <= now {
      replay.respond(id, now)
      in_flight.pop_front()
    }

    while replay.next(now) is some(release) {
      Console.print("{release.payload} at {now - start}")  // search at 0s, and buy at 4.5s
      in_flight.push_back((now + 2s, release.id))
    }

    now += 100ms
  }
}
```

| Call | What it does |
|-|-|
| `Replay.new(plan, start, speed)` | Starts a replay. A speed is any positive decimal with up to six places. |
| `next(now)` | Releases one event that's due, with its `id`, `payload` and `lateness`, or returns none. |
| `respond(id, now)` | Reports a response. Call it for a failed request too, or its session may wait forever. |
| `status()` | Returns `:due(time)`, `:waiting` for responses, `:paused` or `:finished`. |
| `set_speed(speed, now)`, `pause(now)`, `resume(now)` | Change the pace from now on. |
| `report(now)` | Gives each session's state, events released, slip and worst lateness. |
| `live_time(recorded, lap)` | Maps a recorded time to live time, by the original plan. |

A call that changes the replay moves its clock forward to `now`, so make it when the thing happens, and not in advance.

## The plan
A recording is a list of sessions, each a list of events in time order. `Wait { think }` marks an event that came `think` after the response to the event before it. To wait for an earlier one, add `request: index`. `Plan.new` fails, naming the event, if times go backward or a mark is impossible.

| Option | Default | Meaning |
|-|-|-|
| `max_silence` | none | A silence in all sessions at once is cut to this. A wait for a response isn't a silence. |
| `shortens_think_times` | false | Whether thinking counts as silence. |
| `repeat` | `:times(1)` | How many laps to play, or `:endless`. |
| `lap_gap` | 0s | The time from one lap's last event to the next lap's first. |

These are recorded times, so the speed scales them. No event goes ahead of the original plan, or of the event before it in its session. Beyond that:
- A marked event goes at its response plus its scaled think time.
- An unmarked one keeps its distance from the event before it, and so carries the slip on.
- A session's first event in a new lap goes at least `lap_gap` after its last.

`lateness.original` is measured against the plan in which no response was slow. `lateness.slipped` is against the time that those rules give, so it shows that the sender itself is falling behind. Neither counts time spent paused.

A release takes about a microsecond with 10,000 to 100,000 sessions. A recording takes about 115 bytes an event while it's being planned, and a replay keeps a few dozen bytes for each pause or change of speed.

## What's proved
These hold for a `Replay`, in any call that returns:
- Each release is its session's next event, and moves that session on by exactly one.
- Nothing is released during a pause, ahead of the original plan, or before its response plus the think time that the plan gives it.
- A response or a release changes no other session, and `next` returns an event whenever any session has one due, unless the replay is paused or `now` is out of date.
- `live_time` never runs backward, within a lap or from one to the next, and no call changes it for what has already been played.
- A release's lateness is the unpaused time since it was due in each plan, and 0 ≤ `slipped` ≤ `original`.

The proofs are checked for payloads of Int and Text.

The rest is only tested, mostly against a model that counts every microsecond: turning a recording into a plan (its checks, its marks and how much is shortened), matching payloads to events, how a slip is carried on or made up, `status` and `report`. `live` is tested by simulation and on the real clock. Indexes and arithmetic that the compiler can't prove safe are checked at run time.
