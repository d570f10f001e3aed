# Notes

## Open questions about the spec
None.

## Rules that must always hold
1. Every event that a session has got past was either released once, in its recorded order, or counted once as skipped. A dropped event is a skipped one. No event is released whose request was skipped.
2. Nothing comes out ahead of the original plan, or during a pause.
3. An event that waited for a response never comes out before that response plus its scaled think time. A skip or a drop cuts neither short, and skipped time isn't think time.
4. A slow response or a drop affects only its own session, and never moves the original plan. Any number of slow responses may be in flight, while memory lasts.
5. The mapping from recorded to live time never runs backward, and nothing moves what has already been played.
6. Time during which a replay is paused, or nothing is playing, makes no event overdue.
7. Lateness is always given against both the original plan and the slipped one, and the two differ by the session's slip.
8. A refused skip or drop changes nothing, and nor does asking where the replay is.
9. Every event that a player counts as released has its send begun exactly once, in its session's order. That holds however many tasks or cores call `live.play`, and even at the memory limit.
10. A failure never blames a send that returned or was never begun. While memory lasts, a play that fails for a send's panic names that send, whatever the send holds and whatever other cores do.
11. A program that imports the package, and makes any of its calls, can be proved and released.

## Other rules that a user would notice
- An endless loop that takes no time is refused.
- The original plan follows speed changes, pauses and skips. All the time that a skip jumps over maps to the live time of the point that it jumped from.
- A session may make up its slip, by a quick response or between laps.
- A slip is kept in recorded time, so a later change of speed scales it as it does any other gap. Worst lateness isn't scaled.
- While a session waits, its reported slip is what it would be if the response came now.
- Asking late doesn't slip a session by itself, and the overdue events come out at once, in order. But their responses are then late, and that slip isn't reported apart. With `live.play` it's about 0.06ms for each marked event.
- Events tie only if they're due together before rounding to a microsecond. Others that share a live time go in the order in which they were due. A think time counts from its response's rounded time, so at some speeds an event that thinks 0s comes after another session's with the same recorded and live time.
- A response that comes during a pause starts its think time at the resume.
- A repeated response is ignored, as is one from a lap that its session has left, or one for a skipped event. One for an event that's still to be released fails.
- A `now` that's older than an earlier call's releases nothing, and otherwise counts as that newer time.
- A replay is finished once every event has been released or skipped, even if responses are still to come.
- A skip to the place where the replay already is clears slip, and skips what's overdue.
- A target outside the recording has the place of its lap's nearer end, and one in a silence that was cut has the place of the cut. Which events are before it goes by their recorded times.
- A session that a skip or a drop finishes reports a slip of 0s, and one that had already finished keeps its figure. Neither call changes worst lateness, or ends a pause.
- A drop turns all the lateness of the following event into slip, even if it came from asking late.
- `recorded_time` rounds down to a microsecond, so a skip to just that time may be refused as behind. It stays at the end of lap 2^56, which is the last that a `Size` can name.
- A time beyond the clock's range is given as the distant future.
- A player can be steered or asked whether or not anything is playing. A skip, a drop or a change of speed takes effect at once, and holds for the next play. None of them starts the clock, or ends a send in flight.
- The caller's own pause lasts until `resume`. `live.play` doesn't lift it, and `resume` doesn't start the clock while nothing is playing.
- If several sends' tasks are stopped, `live.play` fails for the first.
