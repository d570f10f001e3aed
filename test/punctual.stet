// Checks on the real clock that `play` wakes as promptly as this machine's timer allows. Each late
// request makes its response late too, so in a fast replay the error adds up to a false slip.
// A test can't do this job, since its clock rounds every wait up to a millisecond.

import pace { Event, Plan, Wait }
import pace/live

const rounds = 40

// This is well short of the millisecond that a coarse wait can add.
const allowance = 400us

shared port Show = live.Player<Int>
shared port Delays = Samples { add, typical }

type Samples { delays: List<Duration> = [] }

fn Samples.add(edit self, delay: Duration) { @delays.push(delay) }

// This is the lower quartile, which a busy machine doesn't move.
fn Samples.typical(self) -> Duration { @delays.sorted()[@delays.size / 4] }

fn timer_delay(time: Duration) -> Duration {
  var samples = Samples {}
  for _ in 0..rounds {
    due = Clock.monotonic() + time
    _ = Timer.sleep(time)
    samples.add(Clock.monotonic() - due)
  }

  samples.typical()
}

// Each event comes a think time after its response, which is instant.
fn play_delay(think: Duration) -> Duration {
  events = List.filled_by(rounds, index => Event {
    at: Moment.epoch() + index * think,
    payload: index,
    wait: if index > 0 { Wait { think } } else { none },
  })

  with Show = live.Player.new(Plan.new([events])), Delays = Samples {} {
    live.play(Show, release => Delays.add(release.lateness.slipped))
    Delays.typical()
  }
}

fn main() {
  // The think times fall at every part of a millisecond, for the first few.
  var misses = 0
  for micros in 50..4500 by 300 {
    think = micros * 1us
    (timer, played) = (timer_delay(think), play_delay(think))
    if played > timer + allowance {
      Console.print("after {think}, an event is {played} late, and the timer {timer}")
      misses += 1
    }
  }

  if misses > 0 { panic("play wakes later than the timer") }

  Console.print("play wakes as promptly as the timer")
}
