// Measures how many sends a second a player can keep up, for README.md. It checks nothing, since
// the figure depends on the machine. Run it on an idle one, where it takes about two minutes.

import pace { Event, Options, Plan }
import tasks
import pace/live

const sessions = 10_000
const seconds = 5
const tries = 3

shared port Show = live.Player<Int>

// The sessions take turns, at an even rate.
fn plan_for(rate: Int) -> Plan<Int> {
  recording = List.filled_by(sessions, session => List.filled(1, Event {
    at: Moment.epoch() + session * 1s / rate,
    payload: session,
  }))

  Plan.new(recording, Options { repeat: :times(rate * seconds / sessions), lap_gap: 1s / rate })
}

fn worst_lateness(rate: Int) -> Duration {
  with Show = live.Player.new(plan_for(rate)) {
    live.play(Show, _ => { _ = tasks.sleep(20ms) })
    Show.report().map(row => row.worst.slipped).max() else 0s
  }
}

fn main() {
  for rate in 60_000..=160_000 by 20_000 {
    worst = List.filled_by(tries, _ => worst_lateness(rate))
    Console.print("at {rate.with_commas()} sends a second, the worst lateness was {worst}")
  }
}
