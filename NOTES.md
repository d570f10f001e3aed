# Notes

## Open questions about the spec
- **Is a long think time an idle gap?** By default it isn't, so that a dependent event gets its whole think time, scaled only by the speed. `shortens_think_times` makes it one.
- **What is "the original plan" once the speed has changed?** It's when the event would have gone if no response had been slow, under the speed changes and pauses that the caller made. So time spent paused is never lateness.
- **Can a session make up for its slip?** Yes, by a quick response or between laps, but it never gets ahead of the original plan.

## Rules that must always hold
1. A session's events come out in their recorded order, and none is lost or repeated within a lap.
2. An event that waited for a response never comes out before that response plus its scaled think time.
3. A slow response delays only its own session.
4. Nothing comes out ahead of the original plan, or during a pause.
5. The mapping from recorded to live time never runs backward, and a speed change or a pause never moves what has already been played.
6. Lateness is always given against both the original plan and the slipped one, and the two differ by the session's slip.
