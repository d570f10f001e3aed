# Reviews

## 2027-01-08, at a810996
I read the code, and called the package from another project, on the real clock and on a pretend one. I found one bug, and no wrong or lost event.

These all behaved: the README's four examples; empty recordings and sessions; extreme speeds, gaps and laps; 100,000 events due together; 300,000 sends in flight; a cancel with 100,000 in flight, or 50,000 sends panicking together, and then another `play`; pausing and canceling an endless replay that can't keep up; 200,000 skips from another core; `play` past its deadline, in a cleanup, and in 351 slices of 0.5ms; and memory over 2.7 million releases.

### Bug: stopping `play` from outside, with many sends in flight, freezes its core for minutes
**Input.** A load test whose server hangs. There are 10,000 sessions of 60 unmarked events, and session `s` has its event `i` at `i * 1s + s * 100us`. The speed is 1, and each send waits out a 30s timeout. At 29s, with 290,000 in flight, a task beside `play` panics. It takes a built program on the real clock:
```stet
tasks.isolated(() => tasks.cancel_when(
  () => live.play(Show, _ => { _ = tasks.sleep(30s) }),
  () => {
    _ = tasks.sleep(29s)
    panic("beside")
  },
)) catch _ {}
```

**Right answer.** This ends within about a second of the panic, so that the next `play` can carry on. README.md allows such a stop, and sets "no limit on how many" sends are in flight. Without the `panic` line it's a cancel, which takes 0.5s. Stopping a plain `tasks.workers` pool of 100,000 sleeping tasks in the same way takes 0.05s.

**What it did.** It ended 137s after the panic. A task outside the `isolated` call, which was due to wake at 29.1s, woke at 165.9s. The freeze grows about as the square of the sends in flight: 3s for 50,000, and 15 to 18s for 100,000, with the core busy throughout.

### For the owner to decide
Each of these follows README.md or NOTES.md, but could hurt a user.
1. **One drop can take a session's whole lap.** Of 50 events that each wait for the one before, the first was never answered. One drop named event 1, skipped 49 and finished the session. The ticket says that it "carries on with the rest of its events". This is NOTES.md's first open question.
2. **A drop can leave the session stalled.** With two events waiting for one lost response, the session was still waiting an hour after the drop. This is the second open question.
3. **Many drops are slow.** One drop in each of 100,000 scheduled sessions took 39s, though releasing their other 900,000 events took 0.4s. In a player, a loop that dropped once in each of 50,000 sessions made another session 10s late. In one session of a million events, with every second one marked, dropping for one response in ten took 42s, and for all of them over 8 minutes.
4. **A stop from outside can lose a whole silence's progress.** With events at 0s and 1h, `recorded_time` gave 2.9s just before a stop at 3s, and 12 microseconds after it.
5. **A canceled send counts as answered.** A request's send was canceled with no response, and the next `play` sent the event that waits for it.
6. **A send that computes delays every session.** One that computed for 1s made another session 990ms late.
7. **Slowing down multiplies slip.** At speed 1000, a response that took 1s left a slip of 998ms. After `set_speed(1)` it was 998s.
8. **The README's "ten minutes on" doesn't cross a lap.** With a 1h recording looped with a 30m gap, it moves only 5m at 55m, and is refused as `:behind` at 70m.

### What's called proved
I read each rule against its claims, and tried ten wrong edits in a copy. Three passed `stet prove`. Two are in gaps that README.md already named: the order of ties, and `recorded_time` giving none. The third makes `next` panic after a session's 100 millionth release, so the README's figure of 2^55 isn't proved.
