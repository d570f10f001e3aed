# Notes

## Open questions about the spec
None.

## Rules that must always hold
1. Every event that a session has got past was either released once, in its recorded order, or counted once as skipped. A dropped event is a skipped one. No event is released whose request was skipped.
2. Nothing comes out ahead of the original plan, or during a pause.
3. An event that waited for a response never comes out before that response plus its scaled think time. A skip or a drop cuts neither short, and skipped time isn't think time.
4. A slow response or a drop affects only its own session, and never moves the original plan. That holds however many sends are in flight, while memory lasts.
5. The mapping from recorded to live time never runs backward, and nothing moves what has already been played.
6. Time during which a replay is paused, or nothing is playing, makes no event overdue.
7. Lateness is always given against both the original plan and the slipped one, and the two differ by the session's slip.
8. A refused skip or drop changes nothing, and nor does asking where the replay is.
9. Every event that a player counts as released has its send begun exactly once, in its session's order. That holds however many tasks or cores call `live.play`, and even at the memory limit.
10. A failure never blames a send that returned or was never begun. While memory lasts, a play that fails for a send's panic names that send, whatever the send holds and whatever other cores do.
11. A program that imports the package, and makes any of its calls, can be proved and released.

## Other rules that a user would notice
- A think time is an idle gap only with `shortens_think_times`.
- The original plan follows speed changes, pauses and skips. It's when an event would have gone if no response had been slow.
- A session may make up its slip, by a quick response or between laps, but never gets ahead of the original plan.
- A slip that comes from the sender's own lateness isn't reported apart. With `live.play` that's about 0.06ms for each marked event.
- Events tie only if they're due together before rounding to a microsecond. A think time counts from its response's rounded time, so at some speeds an event that thinks 0s comes after another session's with the same recorded and live time.
- A slip is kept in recorded time, so a later change of speed scales it as it does any other gap.
- A response that comes during a pause starts its think time at the resume.
- A repeated response is ignored, as is one from a lap that its session has left, or one for a skipped event. One for an event that's still to be released fails.
- A `now` that's older than an earlier call's releases nothing, and otherwise counts as that newer time.
- Asking late doesn't slip a session by itself. The overdue events come out at once, in order.
- While a session waits, its reported slip is what it would be if the response came now.
- A replay is finished once every event has been released or skipped, even if responses are still to come. `live.play` waits for those too.
- A skip to the place where the replay already is still clears slip, and skips what's overdue.
- With `whole_sessions`, a session loses the rest of the target's lap even if it was an earlier skip that took its event in that lap.
- A drop also skips the chain that waits on its event. So one drop can count several events as skipped, though it names only the first.
- A marked event that follows a drop still waits for its response and its think time. So two events that wait for one lost response take two drops.
- A drop turns all the lateness of the following event into slip, even if it came from asking late.
- A target outside the recording has the place of its lap's nearer end, and one in a silence that was cut has the place of the cut. Which events are before it still goes by their recorded times.
- Past lap 2^56, which is the last that a `Size` can name, `recorded_time` stays at the end of that lap.
- An endless loop that takes no time is refused.
- A time beyond the clock's range is given as the distant future.
- If a `send` panics, `live.play` begins no more, and fails once the others have returned. The failure is for the first send whose task was stopped.
- A `send` that has begun, and then panics, is canceled or is stopped, still counts as answered, and is never sent again. So the next `live.play` carries on with the rest.
- A `Player`'s clock stands until `live.play` is first called, and again from when it's canceled or one of its sends panics, even while other sends are still to return. That time counts as a pause does.
- The caller's own pause is separate. `live.play` doesn't lift it, and `resume` doesn't start the clock while no `live.play` runs. A speed set between plays holds for the next.
