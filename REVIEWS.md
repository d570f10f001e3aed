# Reviews

## 2027-01-08, at a810996
I read the code, and called the package from another project, on the real clock and on a pretend one. I found one bug, and no wrong or lost event.

These all behaved: the README's four examples; empty recordings and sessions; extreme speeds, gaps and laps; 100,000 events due together; 300,000 sends in flight; a cancel with 100,000 in flight, or 50,000 sends panicking together, and then another `play`; pausing and canceling an endless replay that can't keep up; 200,000 skips from another core; `play` past its deadline, in a cleanup, and in 351 slices of 0.5ms; and memory over 2.7 million releases.

### Bug: stopping `play` from outside, with many sends in flight, freezes its core for minutes
**Input.** A load test whose server hangs. There are 10,000 sessions of 60 unmarked events, and session `s` has its event `i` at `i * 1s + s * 100us`. The speed is 1, and each send waits out a 30s timeout. At 29s, with 290,000 in flight, a task beside `play` panics. It takes a built program on the real clock:
```stet
tasks.isolated(() => tasks.cancel_when(
  () => live.play(Show, _ => { _ = tasks.sleep(30s) }),
  () => {
    _ = tasks.sleep(29s)
    panic("beside")
  },
)) catch _ {}
```

**Right answer.** This ends within about a second of the panic, so that the next `play` can carry on. README.md allows such a stop, and sets "no limit on how many" sends are in flight. Without the `panic` line it's a cancel, which takes 0.5s. Stopping a plain `tasks.workers` pool of 100,000 sleeping tasks in the same way takes 0.05s.

**What it did.** It ended 137s after the panic. A task outside the `isolated` call, which was due to wake at 29.1s, woke at 165.9s. The freeze grows about as the square of the sends in flight: 3s for 50,000, and 15 to 18s for 100,000, with the core busy throughout.

### For the owner to decide
Each of these follows README.md or NOTES.md, but could hurt a user.
1. **One drop can take a session's whole lap.** Of 50 events that each wait for the one before, the first was never answered. One drop named event 1, skipped 49 and finished the session. The ticket says that it "carries on with the rest of its events". This is NOTES.md's first open question.
2. **A drop can leave the session stalled.** With two events waiting for one lost response, the session was still waiting an hour after the drop. This is the second open question.
3. **Many drops are slow.** One drop in each of 100,000 scheduled sessions took 39s, though releasing their other 900,000 events took 0.4s. In a player, a loop that dropped once in each of 50,000 sessions made another session 10s late. In one session of a million events, with every second one marked, dropping for one response in ten took 42s, and for all of them over 8 minutes.
4. **A stop from outside can lose a whole silence's progress.** With events at 0s and 1h, `recorded_time` gave 2.9s just before a stop at 3s, and 12 microseconds after it.
5. **A canceled send counts as answered.** A request's send was canceled with no response, and the next `play` sent the event that waits for it.
6. **A send that computes delays every session.** One that computed for 1s made another session 990ms late.
7. **Slowing down multiplies slip.** At speed 1000, a response that took 1s left a slip of 998ms. After `set_speed(1)` it was 998s.
8. **The README's "ten minutes on" doesn't cross a lap.** With a 1h recording looped with a 30m gap, it moves only 5m at 55m, and is refused as `:behind` at 70m.

### What's called proved
I read each rule against its claims, and tried ten wrong edits in a copy. Three passed `stet prove`. Two are in gaps that README.md already named: the order of ties, and `recorded_time` giving none. The third makes `next` panic after a session's 100 millionth release, so the README's figure of 2^55 isn't proved.

## 2027-01-08, at 199e4d7
I looked where the review above didn't, by built programs in another project. I found two bugs, both in `live` under heavy load. I didn't retry the one above, or check what's called proved.

These all behaved: a send that panics with a slow cleanup, in a child task or on a helper thread; three million other units of work between a stop and the next `play`; 1.8 million wakes from another core, by skips and resumes; 2,000 players inside another's sends; deadlines around `as_cleanup` and `uncanceled`; a million sends in flight (2.5 GB); 16,000 real HTTP requests to a server that answers, lags, hangs or hangs up; an importer's `stet release`, with a record as the payload; a million sessions; and 20,000 random recordings full of ties, against a sort, with `recorded_time` after the end of each (but see 6 below).

### Bug: at the memory limit, `play` loses events and reports them as released
**Input.** A looped upload to a slow server, run with `STET_MEMORY=256M`. By Stet's docs, a container's limit sets the same thing.
```stet
upload: List<Event<Text>> = [Event { at: Moment.epoch(), payload: "x".repeat(120_000) }]
plan = Plan.new([upload], Options { repeat: :times(10_000), lap_gap: 1ms })
with Show = live.Player.new(plan) {
  while Show.status() is not :finished {
    live.play(Show, release => {
      Console.print("sent {release.id.lap}")
      _ = tasks.sleep(5s)
    }) catch e {
      if e is live.SendPanicked(failure) { Console.print("failed: {failure.id}") }
    }
  }

  Console.print("{Show.report()}")
}
```

**Right answer.** `send` is called for all 10,000 laps, late if need be. NOTES.md's rule 7 has each send begin once, and README.md says that the next `play` "carries on with the rest". With payloads of 80,000 or 250,000 bytes, that's what happens. No send panics, so none should be said to have.

**What it did.** `send` was never called for laps 2041, 3833, 5625, 7417 and 9209. `play` failed with `SendPanicked` for each, and the report had 10,000 released and 0 skipped. The runtime logged a task stopped for memory.
- The caller can't mend it by sending the named event again. With 100,000 bytes, three runs each lost laps 4911, 7228 and 9545, and gave the same failure for lap 236, whose send had run and returned.
- A lost event isn't always named. In a run whose sends also kept a shared count, lap 2364 was lost, and the only failure named lap 0.

### Bug: slow responses delay other sessions, if sends catch panics while holding a semaphore's permit
**Input.** There are 10,000 sessions of 60 unmarked events, and session `s` has its event `i` at `i * 1s + s * 100us`. Session 1 is answered at once. One session in ten hits a panic, which its send catches, and the rest wait out a 30s timeout. `Gate` is a `semaphore.Semaphore` of 8, which nobody has to wait for.
```stet
live.play(Show, release => {
  if release.id.session % 10 == 0 {
    tasks.isolated(() => semaphore.with_permit(Gate, () => panic("bad reply"))) catch _ {}
  } else if release.id.session != 1 {
    _ = tasks.sleep(30s)
  }
})
```

**Right answer.** Session 1 keeps to time. Rule 3 says that a slow response delays only its own session, "however many are in flight". With 10ms in place of 30s, it's at most 0.2ms late.

**What it did.** It was 3.3s late in one run, and 4.9s in another. On nearly the same load, the worst lateness was 7.5s under `play`, and 0.14s under a plain `tasks.workers` pool. It takes a lot to bring on: with no permit, or a tenth as many panics, the worst was under 0.2s.

### For the owner to decide
Each of these follows the documents, or comes from running out of memory, but could hurt a user.
1. **Memory is a limit on sends in flight,** though README.md says that there's none. Under 256 MB, with 30s sends that each held 64 KB, a quick session beside them was 178s late. With a recording that filled 483 of 512 MB, `play` sent nothing and didn't fail, until its 8s deadline ended it.
2. **A skip into a think time stalls the session.** An event at 1h thinks for 59m. After a skip to 59m50s it came 59m later, and not 10s, and the next event slipped as much.
3. **A small skip takes a slipped session's whole backlog.** In a session that was 59s behind, a skip of 1s took 59 of its 100 events.
4. **A target with the wrong date isn't refused.** One that was a year after the recording skipped all 100 events, and finished the replay.
5. **A lap doesn't wait for the one before to be answered.** A "login" went while the last lap's "logout" had no response, and no mark can prevent that.
6. **At some speeds, ties leave the order that NOTES.md gives.** Session 0 has "a" at 0s, and "b" and "c" at 1s, where "c" thinks 0s after "b". Session 1 has "x" at 1s. With instant responses, speed 1 gives b, c, x. Speed 3 gives b, x, c, all at one time and with no lateness. README.md's rounding allows it, and no session's own order changes.
