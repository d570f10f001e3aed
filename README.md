# pace
Releases recorded events on a live clock at any speed, shortening idle gaps and keeping replies and think times in a believable order. It's for demos and load tests. A slow response delays only its own session, and each event says how late it is against both the original plan and the slipped one.

Add it to a project with `stet add PATH_TO_THIS_FOLDER local/pace`. To use `live`, as the first example does, also write `may use Clock, tasks` below the package's entry in your package.stet.

## Playing a recording
```stet
import tasks
import local/pace { Event, Options, Plan, Wait }
import local/pace/live

shared port Show = live.Player<Text>

fn main() {
  noon = Moment.from_seconds(1_800_014_400)
  ann: List<Event<Text>> = [
    Event { at: noon, payload: "search" },
    Event { at: noon + 6s, payload: "buy", wait: Wait { think: 5s } },  // 5s after the response
  ]

  bob: List<Event<Text>> = [Event { at: noon + 1h, payload: "browse" }]
  plan = Plan.new([ann, bob], Options { max_silence: 2s })

  with Show = live.Player.new(plan, speed: 10) {
    live.play(Show, release => {
      Console.print("{release.payload} is {release.lateness.original} late")
      _ = tasks.sleep(500ms)  // Send it here. Returning counts as its response.
    })

    for session, report in Show.report() { Console.print("{session} slipped {report.slip}") }
  }
}
```
The server was recorded answering in 1s, which is 100ms at this speed. It now takes 500ms, so Ann slips by about 400ms, and Bob stays on plan.

While it plays, other tasks can call `Show.pause()`, `resume()`, `set_speed(0.5)`, `skip_to(target)`, `drop_next(session)`, `recorded_time()`, `status()` and `report()`. To stop early, cancel `play`, as with `tasks.within`. Each event gets a task, and only memory limits how many, so give your requests a timeout. The tasks share one core, so a `send` that computes or blocks for long holds up every session. demo/main.stet is a longer example.

A player has one `play` at a time. Another call, from any task or core, fails at once with `AlreadyPlaying` and changes nothing. A `play` is running until it returns, fails or is stopped from outside, which includes its wait for its last sends. After that, the next one carries on with the rest.

The player's clock runs only during `play`. It stands until the first call, and again from a cancel or a panic in a `send`, even while other sends are still to return. That time counts as a pause does: it's never lateness or slip, and `status` says `:paused` unless the replay is finished. Your own `pause` is separate, and lasts until your `resume`. There are two limits:
- A `play` that's stopped from outside, as by a panic beside it, can't note the time. Its clock may stand from any time between the last send that it began and the stop, so `recorded_time` may then give an earlier time than it did just before. A skip or a drop is never undone.
- While a `send` computes or blocks, `play` can't notice a cancel or another send's panic, so the clock stands only once that `send` waits or returns. A deadline, as from `tasks.within`, is known in advance, so the clock stands from it even then.

### At the memory limit
Memory limits the sends in flight. Each holds a copy of its payload, about 6 KB for its tasks, and whatever `send` uses. The process's limit comes from `STET_MEMORY` or its container, and there the runtime holds up tasks or stops them:

| If memory runs out | Then |
|-|-|
| Before `send` is called | The event isn't released yet. `play` waits for room, and every session waits with it, which shows as lateness. If room never comes, it waits until it's canceled. |
| During `send` | That counts as a panic, so `play` fails with `SendPanicked`, which names the event. |
| Just after `send` returns | `play` winds down as for a panic, but fails with `TaskStopped`, which names no event. |

After either failure, play again to send the rest. Each event that the report counts as released has had `send` called just once, and it isn't sent again.

`SendPanicked` only ever names a send that began and didn't return, though it names just one of them. While memory lasts, a panic is always named, whatever the send holds and whatever other cores do. Once memory has run out, `play` fails with `TaskStopped` wherever it can't be sure that the send didn't return, as when both kinds of stop come together, or another core has sent a flood of wakes.

In your tests, `simulate` stops sends as if memory had run out, so `play` may fail in either way. Play again, or pass it `except: [:task_panic]`.

## Driving it yourself
`live` is a thin layer over `Replay`, which never reads a clock or waits. Use that from your own event loop, or with a pretend clock:
```stet
import local/pace { Event, EventId, Plan, Replay, Wait }

fn main() {
  noon = Moment.from_seconds(1_800_014_400)
  ann: List<Event<Text>> = [
    Event { at: noon, payload: "search" },
    Event { at: noon + 6s, payload: "buy", wait: Wait { think: 5s } },
  ]

  start = Clock.monotonic()
  var replay = Replay.new(Plan.new([ann]), start, speed: 2)
  var now = start, in_flight = Deque<(MonotonicTime, EventId)>()
  while replay.status() is not :finished {
    while in_flight.first() is some((arrival, id)) and arrival <= now {
      replay.respond(id, now)
      in_flight.pop_front()
    }

    while replay.next(now) is some(release) {
      Console.print("{release.payload} at {now - start}")  // search at 0s, and buy at 4.5s
      in_flight.push_back((now + 2s, release.id))
    }

    now += 100ms
  }
}
```

| Call | What it does |
|-|-|
| `Replay.new(plan, start, speed)` | Starts a replay. A speed is any positive decimal with up to six places. |
| `next(now)` | Releases one event that's due, with its `id`, `payload` and `lateness`, or returns none. |
| `respond(id, now)` | Reports a response. Call it for a failed request too, or its session may wait forever. |
| `status()` | Returns `:due(time)`, `:waiting` for responses, `:paused` or `:finished`. |
| `set_speed(speed, now)`, `pause(now)`, `resume(now)` | Change the pace from now on. |
| `skip_to(target, now)` | Skips ahead to a recorded time, as described below. |
| `drop_next(session, now)` | Drops one session's next event, as described below. |
| `recorded_time(now)` | Gives the lap and recorded time that the original plan has reached. |
| `report(now)` | Gives each session's state, events released and skipped, slip and worst lateness. |
| `live_time(recorded, lap)` | Maps a recorded time to live time, by the original plan. |

A call that changes the replay moves its clock forward to `now`, so make it when the thing happens, and not in advance.

## The plan
A recording is a list of sessions, each a list of events in time order. `Wait { think }` marks an event that came `think` after the response to the event before it. To wait for an earlier one, add `request: index`. `Plan.new` fails, naming the event, if times go backward or a mark is impossible.

| Option | Default | Meaning |
|-|-|-|
| `max_silence` | none | A silence in all sessions at once is cut to this. A wait for a response isn't a silence. |
| `shortens_think_times` | false | Whether thinking counts as silence. |
| `repeat` | `:times(1)` | How many laps to play, or `:endless`. |
| `lap_gap` | 0s | The time from one lap's last event to the next lap's first. |

These are recorded times, so the speed scales them. No event goes ahead of the original plan, or of the event before it in its session. Beyond that:
- A marked event goes at its response plus its scaled think time.
- An unmarked one keeps its distance from the event before it, and so carries the slip on.
- A session's first event in a new lap goes at least `lap_gap` after its last.

Events tie only if they're due together before rounding to a microsecond. Ties go by lap, then by recorded time, then by session number. Other events that share a live time go in the order in which they were due.

`lateness.original` is measured against the plan in which no response was slow. `lateness.slipped` is against the time that those rules give, so it shows that the sender itself is falling behind. Neither counts time spent paused.

A release takes about a microsecond with 10,000 to 100,000 sessions. A recording takes about 130 bytes an event while it's being planned, and a replay keeps a few dozen bytes for each pause, change of speed or skip.

## Skipping ahead
```stet
import local/pace { Event, Plan, Replay, Target }

fn main() {
  noon = Moment.from_seconds(1_800_014_400)
  ann: List<Event<Text>> = [
    Event { at: noon, payload: "lunch" },
    Event { at: noon + 3h, payload: "tea" },
  ]

  now = Clock.monotonic()
  var replay = Replay.new(Plan.new([ann]), now)
  replay.skip_to(Target { at: noon + 2h }, now)
  if replay.recorded_time(now) is some(here) {
    replay.skip_to(Target { at: here.at + 10m, lap: here.lap }, now)  // Ten minutes on
  }

  Console.print("skipped {replay.report(now)[0].skipped}")  // 1
}
```
The replay jumps to where the original plan has the target, and goes on at the same speed, or stays paused. These events are skipped at once, and never released:
- Each unreleased event of an earlier lap, or recorded before the target in its `lap`, which is 0 by default. An event exactly at the target is kept.
- Each marked event whose request is skipped, and so on down the chain.
- With `whole_sessions: true` in the target, all the rest of its lap, in any session that has a skipped event in that lap.

All the time that's jumped over maps to the live time of the point that the replay jumped from. Carried slip is cleared, so each session's next event is due at its place in the original plan, and after that "the event before" is the session's last release. Skipped time isn't think time, though. A marked event that's kept still waits for its response and its whole think time, and any delay from that is slip. A response to a skipped event is ignored.

A session that a skip finishes reports a slip of 0s. One that had already finished keeps its figure.

A skip that's refused changes nothing. It fails with the first `SkipRefused` that applies:

| Failure | When |
|-|-|
| `:no_such_lap` | The replay ends before the target's lap. |
| `:behind` | The target's place in the plan is behind where the replay has got to. The same place is accepted. |
| `:too_far` | The target is more than 2^100 microseconds into the plan, counting laps and their gaps. Or some session has more than 2^55 events from the start of the replay to the end of the target's lap. |

`recorded_time` gives the latest lap and recorded time that the original plan has reached, rounded down to a microsecond. Between laps and after the end it stays at the lap's last event, and it's none if there are no events. So a skip to just that time may be refused as behind.

With `live`, any task can skip or ask, whether or not anything is playing. A skip doesn't start the player's clock. Sends in flight go on, and `play` still waits for them.

A skip makes one pass over the recording, however many laps it jumps. That takes 10 to 50ms for a million events, during which a player releases nothing.

## Dropping an event
One lost response stalls its session. `drop_next` gets it going again, and leaves the other sessions and the original plan alone:
```stet
import local/pace { Event, Plan, Replay, Wait }

fn main() {
  noon = Moment.from_seconds(1_800_014_400)
  ann: List<Event<Text>> = [
    Event { at: noon, payload: "search" },
    Event { at: noon + 10s, payload: "buy", wait: Wait { think: 8s } },
    Event { at: noon + 12s, payload: "leave" },
  ]

  start = Clock.monotonic()
  var replay = Replay.new(Plan.new([ann]), start)
  _ = replay.next(start)  // "search" is never answered.
  id = replay.drop_next(0, start + 30s)
  Console.print("dropped {ann[id.index].payload} of lap {id.lap}")  // buy of lap 0
  if replay.next(start + 30s) is some(release) {
    Console.print("{release.payload} slipped {release.lateness.slip()}")  // leave slipped 18s
  }
}
```
It drops the session's next event, whether that's waiting, overdue or not yet due, and returns its `EventId`. From then on it's a skipped event: it's never released, the report counts it, a response to it is ignored, and a later skip with `whole_sessions` takes it as a skipped event of its lap. As with a skip, each marked event whose request is dropped is skipped too, and so on down the chain. So `skipped` may grow by more than one.

Carried slip is cleared, and worst lateness is kept. The following event, in that lap or the next, is due at its place in the original plan, or at once if that has passed. If it's marked, it still waits for its response and its think time. Any delay is slip, and from there the rules under "The plan" go on. A session that a drop finishes reports a slip of 0s, and a paused replay stays paused.

A drop that's refused changes nothing. It fails with a `DropRefused`, which is `:no_such_session`, or `:finished` if the session has no event left.

With `live`, any task can drop, whether or not anything is playing. A drop takes effect at once, but doesn't start the player's clock. Sends in flight go on, and `play` still waits for them.

Over many drops, each event that's dropped or skipped with one costs about as much as one to three releases, however many sessions there are and however long the lap is. A drop in each of 100,000 sessions takes about 40ms in all. Memory doesn't grow with the number of drops.

## What's proved
The proofs cover `Plan` and `Replay`. The player in `live` is only tested.

Of a `Plan`:
- It has every event, with its payload and its mark. A recording is refused if its times go backward or a mark is impossible, and the failure names an event with that fault. The only other refusal is an endless loop that takes no time.
- Only silence is shortened, and just what's beyond `max_silence` goes. A lap runs from the first event to the last.
- A recorded wait for a response is never cut. A think time is cut only with `shortens_think_times`, and never to less than `max_silence`.

Of a `Replay`:
- **Order.** It starts with nothing released. Each release is the first event of its session that has neither come out nor been skipped, with that event's payload, and never one whose request was skipped. Each event that's released or skipped is counted once, as the one or the other. The replay is `:finished` just when no lap has an event left.
- **Never early.** Nothing is released during a pause, ahead of the original plan, or before its response plus its scaled think time.
- **Never held too long.** An event is due at the first time that the rules under "The plan", "Skipping ahead" and "Dropping an event" allow. Whenever events are due, `next` returns the one that has been due longest, unless the replay is paused or `now` is older than an earlier call's. `status` says exactly when the next is due.
- **Slip.** A response or a release changes no other session. Without skips or drops, a session never slips if each response comes by its time in the original plan. Live times are rounded up to a microsecond, which can make a response that much late. In recorded time, an event's slip is at most the larger of:
  - the slip of the event before it or, after a drop, how far the replay was past this event's place in the plan when the drop came
  - how late its own response came, counting any time that has been skipped since as more lateness.
- **Time.** The first event is mapped to `start`. Apart from skips, the replay moves forward at its speed and stands still in a pause. It never goes back. `live_time` gives the time at which it gets to a recorded time, and never runs backward, within a lap or from one to the next. What has been played keeps its live time. Only a change of speed, a pause, a resume or a skip moves what's still to come.
- **Lateness.** A release's lateness is the unpaused time since it was due in each plan. The two differ by its slip, and 0 ≤ `slipped` ≤ `original`. `report` gives each session's own state, counts, slip and worst lateness.
- **Skips.** A skip is refused just for the three reasons under "Skipping ahead", in that order, and then changes nothing. Otherwise it lands on the target's place, skips just the events listed there, clears carried slip and leaves nothing overdue. It makes up no response, and adds nothing to the time that a session has been thinking. What's jumped over has the live time of the point that it jumped from.
- **Drops.** A drop is refused just when there's no such session or it's finished, and then changes nothing. Otherwise it names the session's first event that had neither come out nor been skipped, and skips just that one and those that wait for it, directly or through others. So they're never released, and each is counted once. It clears carried slip, makes up no response, and leaves the session neither overdue nor waiting on a skipped request. It changes no other session, no worst lateness, no pause and no time in the original plan.
- **Where it is.** When `recorded_time` answers, the original plan has reached that lap and time. It has reached no later lap and, short of the lap's end, no later time.

`Plan.new` and every call on a `Replay` come to an end without a panic, unless a count overflows or memory runs out.

Where the proofs stop:
- `next` and `drop_next` check a session's counts of laps and events on every call, and panic if one overflows. That should take at least 2^55 events released or dropped, even after the farthest skip, but the figure isn't proved.
- `status` gives the distant future for an event that's due beyond the clock's range, and `next` may not release it even then.
- The proofs are checked for payloads of Int, and most of them for Text and a record too. The code never looks inside a payload.
- That `recorded_time` stops at a lap's last event, and is none just when there are no events, is only tested.
- The order of different sessions' events that tie is only tested, and so are the time and memory that drops take.

`live` is tested by examples, by simulation with panics, cancels, skips and drops, and on the real clock. There one session has to finish, and keep to time, while 20,000 others wait for their responses, a release has to cost about as much CPU time with 50,000 sends in flight as with one, even beside panics that are caught, and events have to come as promptly as the machine's timer allows. A play with 60,000 sends in flight has to end quickly, however it's ended. Under a memory limit, each event has to be sent once, with no send wrongly blamed. A panic has to be named while another core steers the player, floods it with wakes or has panics of its own. slow/ has such loads at full size, which take a few minutes each: build one with `stet build`, and run it on an idle machine.

That a program which imports the package can be proved and released is tested from new projects. test/importers.sh does so for the examples above, and for one that steers a replay of records. slow/each_call.sh does so for each public call by itself, and for all of them with seven kinds of payload. Run it from this folder after changing a claim or a proof.

A whole replay, with skips and drops, is also tested against a model that counts every microsecond. The claims are at the top of each function and below each type, with more in plan_rules.stet and pace_rules.stet. `stet prove --list-claims` prints them, and `stet doc pace.stet --code` prints the code without them.
