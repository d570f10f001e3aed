# Notes

## Open questions about the spec
- **Is a long think time an idle gap?** By default it isn't, so that a dependent event gets its whole think time, scaled only by the speed. `shortens_think_times` makes it one.
- **What is "the original plan" once the speed has changed?** It's when the event would have gone if no response had been slow, under the speed changes and pauses that the caller made. So time spent paused is never lateness.
- **Can a session make up for its slip?** Yes, by a quick response or between laps, but it never gets ahead of the original plan.
- **Should the sender's own lateness count as slip?** It does, since a request that goes late is answered late. With `live.play` that's about 0.06ms for each marked event, so 10,000 of them can slip 0.6s against a server that's as quick as the recorded one. The alternative is to report the two causes apart.
- **Should a replay pause when `live.play` is canceled or fails?** It doesn't, so a second `play` begins with all that has become overdue, unless the caller pauses in between. Its clock also starts at `Player.new`, and not at `play`.

## Rules that must always hold
1. A session's events come out in their recorded order, and none is lost or repeated within a lap.
2. An event that waited for a response never comes out before that response plus its scaled think time.
3. A slow response delays only its own session.
4. Nothing comes out ahead of the original plan, or during a pause.
5. The mapping from recorded to live time never runs backward, and a speed change or a pause never moves what has already been played.
6. Lateness is always given against both the original plan and the slipped one, and the two differ by the session's slip.
7. However many tasks or cores call `live.play`, a session's sends begin in their recorded order, each once.

## Other rules that a user would notice
- Events that are due together come out by lap, then by recorded time, then by session number.
- A slip is kept in recorded time, so a later change of speed scales it as it does any other gap.
- A response that comes during a pause starts its think time at the resume.
- A repeated response is ignored, as is one from a lap that its session has left. One for an event that hasn't been released fails.
- A `now` that's older than an earlier call's releases nothing, and otherwise counts as that newer time.
- Asking late doesn't slip a session by itself. The overdue events come out at once, in order.
- While a session waits, its reported slip is what it would be if the response came now.
- A replay is finished once every event has been released, even if responses are still to come. `live.play` waits for those too.
- An endless loop that takes no time is refused.
- A time beyond the clock's range is given as the distant future.
- If a `send` panics, `live.play` begins no more, and fails once the others have returned.
- A `send` that panics, is canceled or is stopped still counts as answered, and is never sent again. So a second `live.play` carries on with the rest.
