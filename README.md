# pace
This package plays recorded activity back with realistic timing, for demos and load tests. You give it timestamped events, and it releases each one when it's due, at any speed. It can also shorten silences, loop, pause and skip ahead. When a response is slow, only that session is delayed, and you're told how far it has slipped.

## Playing a recording
A *recording* is a list of sessions, and a *session* is a list of events in time order, such as one user's requests. Each event has a time, and a payload of your own type. If it had to wait for a response, you *mark* it with its *think time*, which is how long after that response it came.

Add the package with `stet add PATH_TO_THIS_FOLDER local/pace`, and write `may use Clock, tasks` below its entry in your package.stet. Then make a `Plan` of your recording, and give `live.play` a function that sends one event:
```stet
import tasks
import local/pace { Event, Options, Plan, Wait }
import local/pace/live

shared port Show = live.Player<Text>

fn main() {
  noon = Moment.from_seconds(1_800_014_400)
  ann: List<Event<Text>> = [
    Event { at: noon, payload: "search" },
    Event { at: noon + 6s, payload: "buy", wait: Wait { think: 5s } },  // 5s after the response
  ]

  bob: List<Event<Text>> = [Event { at: noon + 1h, payload: "browse" }]
  plan = Plan.new([ann, bob], Options { max_silence: 2s })

  with Show = live.Player.new(plan, speed: 10) {
    live.play(Show, release => {
      Console.print("{release.payload} is {release.lateness.original} late")
      _ = tasks.sleep(500ms)  // Send it here. Returning counts as its response.
    })

    for session, report in Show.report() { Console.print("{session} slipped {report.slip}") }
  }
}
```
It prints this, though your times will differ a little:
```text
search is 0.126ms late
browse is 0.116ms late
buy is 401.256ms late
0 slipped 401.075ms
1 slipped 0s
```
The server was recorded answering in 1s, which is 100ms at this speed. It now takes 500ms, so Ann *slips* by about 400ms. Bob stays on plan, and the hour of silence before his event is cut to 2s.

Each release says how late it is in two ways. `lateness.original` is against the *original plan*, in which no response was slow. `lateness.slipped` allows for the session's slip, so it shows that the sender itself is falling behind. Neither counts time spent paused.

Each send has a task of its own, and `play` returns once the last is done. Meanwhile, any task can call `Show.pause()`, `resume()`, `set_speed(0.5)`, `skip_to(target)`, `drop_next(session)`, `recorded_time()`, `status()` and `report()`. To stop early, cancel `play`, as with `tasks.within`. demo/main.stet is a longer example.

## What's proved, and what's only tested
The timing is worked out by `Plan` and `Replay`, and these things are proved of them:
- **The plan is true to the recording.** It has every event, with its payload and its mark. Only silence beyond `max_silence` is cut, and never a recorded wait for a response. A recording is refused only for a fault that it has.
- **Events keep their order.** Each release is the first event of its session that has been neither released nor skipped, and never one whose request was skipped. Each event is counted once, and the replay is finished just when none is left.
- **Nothing is early.** No event is released during a pause, ahead of the original plan, or before its response plus its scaled think time.
- **Nothing is held too long.** An event is due at the first time that the rules below allow, and `status` says when the next one is. Unless the replay is paused or is given an old time, `next` releases the one that has been due longest.
- **A slow response delays only its own session.** Without skips or drops, a session never slips if each response comes by its time in the original plan. Live times are rounded up to a microsecond, which can make a response that much late.
- **Time never runs backward.** What has been played keeps its live time. Only a change of speed, a pause, a resume or a skip moves the rest of the original plan. The replay has reached any time that `recorded_time` gives.
- **Lateness is measured against both plans.** The two figures differ by the slip, and `report` gives each session's own state, counts, slip and worst lateness.
- **Skips and drops take just the events described below.** They're refused just for the reasons given there, and then change nothing. They clear carried slip and make up no response, and a drop changes no other session.
- **Calls end without a panic.** That holds for `Plan.new` and every call on a `Replay`, unless memory runs out or a count overflows. The counts are checked on every call. They should last for 2^55 events in a session, but that figure isn't proved.

The proofs are checked for payloads of Int, and most of them for Text and a record too. The code never looks inside a payload. An event that's due beyond the clock's range may never be released.

These things are only tested:
- **All of the live player is only tested,** by examples, by simulation and on the real clock. That includes its punctuality, tens of thousands of sends in flight, calls from several cores, panics and the memory limit.
- The order of tied events from different sessions is compared with a model that counts every microsecond, as are whole replays.
- Tests show that `recorded_time` stops at a lap's last event, and is none just when there are no events.
- Scripts check that a program which imports the package can be proved and released, and they run the examples on this page.
- The figures for time and memory are measurements from one machine.

## When events are due
A mark waits for the response to the event just before it. To wait for an earlier one, add `request: index` to its `Wait`. `Plan.new` fails, naming the event, if times go backward or a mark is impossible. Its options are in recorded time, so the speed scales them:

| Option | Default | Meaning |
|-|-|-|
| `max_silence` | none | A silence in all sessions at once is cut to this. A wait for a response isn't a silence. |
| `shortens_think_times` | false | If this is true, thinking counts as silence. |
| `repeat` | `:times(1)` | The recording is played for this many *laps*, or is `:endless`. |
| `lap_gap` | 0s | This is the time from one lap's last event to the next lap's first. |

No event goes ahead of the original plan, or of the event before it in its session. Beyond that:
- A marked event goes at its response plus its scaled think time.
- An unmarked one keeps its distance from its session's last release, and so carries the slip on.
- A session's first event in a new lap goes at least `lap_gap` after its last.

Events that are due together go by lap, then by recorded time, and then by session number.

## Driving it yourself
`live` is a layer over `Replay`, which never reads a clock or waits, and so needs no `may use` line. You can use it from your own event loop, or with a pretend clock:
```stet
import local/pace { Event, EventId, Plan, Replay, Wait }

fn main() {
  noon = Moment.from_seconds(1_800_014_400)
  ann: List<Event<Text>> = [
    Event { at: noon, payload: "search" },
    Event { at: noon + 6s, payload: "buy", wait: Wait { think: 5s } },
  ]

  start = Clock.monotonic()
  var replay = Replay.new(Plan.new([ann]), start, speed: 2)
  var now = start, in_flight = Deque<(MonotonicTime, EventId)>()
  while replay.status() is not :finished {
    while in_flight.first() is some((arrival, id)) and arrival <= now {
      replay.respond(id, now)
      in_flight.pop_front()
    }

    while replay.next(now) is some(release) {
      Console.print("{release.payload} at {now - start}")  // search at 0s, and buy at 4.5s
      in_flight.push_back((now + 2s, release.id))
    }

    now += 100ms
  }
}
```

| Call | What it does |
|-|-|
| `Replay.new(plan, start, speed)` | It starts a replay. A speed is any positive decimal with up to six places. |
| `next(now)` | It releases one event that's due, or returns none. |
| `respond(id, now)` | It reports a response. Call it for a failed request too, or its session may wait forever. |
| `status()` | It returns `:due(time)`, `:waiting` for responses, `:paused` or `:finished`. |
| `set_speed(speed, now)`, `pause(now)`, `resume(now)` | They change the pace from now on. |
| `recorded_time(now)` | It gives the latest lap and recorded time that the original plan has reached. |
| `report(now)` | It gives each session's state, events released and skipped, slip and worst lateness. |
| `live_time(recorded, lap)` | It maps a recorded time to live time, by the original plan. |

A call that changes the replay moves its clock forward to `now`, so make it when the thing happens, and not in advance.

## Skipping ahead
`skip_to` jumps to where the original plan has a target. The replay goes on at the same speed, or stays paused.
```stet
import local/pace { Event, Plan, Replay, Target }

fn main() {
  noon = Moment.from_seconds(1_800_014_400)
  ann: List<Event<Text>> = [
    Event { at: noon, payload: "lunch" },
    Event { at: noon + 3h, payload: "tea" },
  ]

  now = Clock.monotonic()
  var replay = Replay.new(Plan.new([ann]), now)
  replay.skip_to(Target { at: noon + 2h }, now)
  if replay.recorded_time(now) is some(here) {
    replay.skip_to(Target { at: here.at + 10m, lap: here.lap }, now)  // Ten minutes on, in this lap
  }

  Console.print("skipped {replay.report(now)[0].skipped}")  // 1
}
```
**This "ten minutes on" doesn't cross a lap.** Take a recording of an hour, looped with a gap of 30m. At 55m it moves only 5m, to the lap's end. At 70m it's refused as `:behind`, since `recorded_time` stays at a lap's last event until the next begins. To reach another lap, name it in the target.

These events are skipped at once, and never released:
- Each unreleased event of an earlier lap is skipped, as is each that was recorded before the target in its `lap`, which is 0 by default. An event exactly at the target is kept.
- Each marked event whose request is skipped goes with it, and so on down the chain.
- With `whole_sessions: true`, any session that has a skipped event in the target's lap loses the rest of that lap.

Carried slip is cleared, so each session's next event is due at its place in the original plan. Skipped time isn't think time, though. A marked event that's kept still waits for its response and its whole think time, and any delay from that is slip.

A skip that's refused fails with the first `SkipRefused` that applies:

| Failure | When |
|-|-|
| `:no_such_lap` | The replay ends before the target's lap. |
| `:behind` | The target's place in the plan is behind where the replay has got to. The same place is accepted. |
| `:too_far` | The target is more than 2^100 microseconds into the plan, or some session has more than 2^55 events up to the end of the target's lap. |

A skip makes one pass over the recording, however many laps it jumps. That takes 10 to 50ms for a million events, during which a player releases nothing.

## Dropping an event
One lost response stalls its session. `drop_next` gets it going again, and leaves the other sessions and the original plan alone:
```stet
import local/pace { Event, Plan, Replay, Wait }

fn main() {
  noon = Moment.from_seconds(1_800_014_400)
  ann: List<Event<Text>> = [
    Event { at: noon, payload: "search" },
    Event { at: noon + 10s, payload: "buy", wait: Wait { think: 8s } },
    Event { at: noon + 12s, payload: "leave" },
  ]

  start = Clock.monotonic()
  var replay = Replay.new(Plan.new([ann]), start)
  _ = replay.next(start)  // "search" is never answered.
  id = replay.drop_next(0, start + 30s)
  Console.print("dropped {ann[id.index].payload} of lap {id.lap}")  // buy of lap 0
  if replay.next(start + 30s) is some(release) {
    Console.print("{release.payload} slipped {release.lateness.slip()}")  // leave slipped 18s
  }
}
```
It drops the session's next event, whether that's waiting, overdue or not yet due, and returns its `EventId`. From then on that's a skipped event in every way. So the chain that waits for it is skipped too, and the report's `skipped` may grow by more than one.

Carried slip is cleared. The following event, in that lap or the next, is due at its place in the original plan, or at once if that has passed. If it's marked, it still waits for its response and its think time, so two events that wait for one lost response take two drops. Any delay is slip.

A drop fails with a `DropRefused` if there's `:no_such_session`, or if the session is `:finished`. Over many drops, each event that they skip costs about as much as one to three releases, and memory doesn't grow.

## Stopping and playing again
A player has one `play` at a time. Until that has ended, which includes waiting for its last sends, another call fails at once with `AlreadyPlaying` and changes nothing.

If a send panics, `play` begins no more, and fails with `SendPanicked` once the others have returned. However a play ends, the next one carries on with the rest. A send that began counts as answered, even if it panicked or was canceled or stopped, and it's never sent again.

The player's clock runs only during `play`. It stands until the first call, and again from a cancel or a send's panic, even while other sends are still to return. That time counts as a pause does, and `status` says `:paused` unless the replay is finished. There are two limits:
- A `play` that's stopped from outside, as by a panic beside it, can't note the time. Its clock may stand from any time between the last send that it began and the stop, so `recorded_time` may go back. A skip or a drop is never undone.
- While a send computes or blocks, `play` can't notice a cancel or another send's panic, so the clock stands only once that send waits or returns. It always stands from a deadline, such as that of `tasks.within`.

## Sizing a load test
The sends share one core, so one that computes or blocks for long holds up every session. With sends that only wait 20ms, our player kept time at 100,000 sends a second. It sometimes fell behind at 120,000, and always did at 160,000. Your sends' own work lowers that, so watch `lateness.slipped`. slow/send_rate.stet measures it on your machine.

Only memory limits how many sends are in flight, so give your requests a timeout. Each holds a copy of its payload, about 6 KB for its tasks, and whatever your function uses. A recording takes about 130 bytes an event while it's being planned, and a replay keeps a few dozen bytes for each pause, change of speed or skip.

### At the memory limit
The process's limit comes from `STET_MEMORY` or its container, and there the runtime holds up tasks or stops them:

| If memory runs out | Then |
|-|-|
| Before a send begins | The event isn't released yet. Every session waits until there's room or `play` is canceled, which shows as lateness. |
| During a send | That counts as a panic, so `play` fails with `SendPanicked`, which names the event. |
| Just after a send returns | `play` winds down as for a panic, but fails with `TaskStopped`, which names no event. |

After either failure, play again to send the rest. `SendPanicked` only ever names a send that began and didn't return. So once memory has run out, `play` fails with `TaskStopped` wherever it can't be sure of that. While memory lasts, a panic is always named.

**A canceled play can be slow to end** while other work holds the process over its memory limit. It takes about 5s more for every 32 sends in flight. With 320 of them, ours ended 57s late.

In your tests, `simulate` stops sends as if memory had run out, so `play` may fail in either way. Play again, or pass `except: [:task_panic]` to `simulate`.
