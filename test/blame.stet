// Checks that a send's panic is named, whatever the send holds and whatever another core does.
// A test can't do this job, since only real cores send so many wakes that some go astray.

import cores
import pace { Event, EventId, Plan }
import semaphore
import tasks
import pace/live
import ./support/panics { catch_panic }

// What the send holds as it panics.
type Holding = nothing | permit | many_wakes | slow_cleanup | child_task | caught_panic

// What the other core does, over and over.
type Meddling = set_speed | resume | report | own_wakes | own_panics | wakes_and_panics

const bad_event = EventId { session: 0, index: 5 }

locked port Show = live.Player<Int>
locked port Gate = semaphore.Semaphore
locked port Bug = Witness { note_hit, note_start }

type Witness { was_hit: Bool = false }

fn Witness.note_hit(edit self) { @was_hit = true }

// It's an edit so that its panic ends the script, and not just the send.
fn Witness.note_start(edit self) {
  if @was_hit { panic("a send began after the panic") }
}

unique type Connection {} cleanup tasks.sleep(1ms)

fn hit_the_bug() {
  Bug.note_hit()
  panic("a bug in the caller")
}

fn with_permit(work: fn()) {
  semaphore.with_permit(Gate, () => work()) catch _ {}
}

fn panic_holding(holding: Holding) {
  match holding {
    :nothing => {}
    :permit => with_permit(hit_the_bug)
    :many_wakes => for _ in 0..100 { _ = tasks.Notify.new().wake_one_at_end() }
    :slow_cleanup => {
      _connection = Connection {}
      with_permit(hit_the_bug)
    }
    :child_task => tasks.each_index(1, _ => with_permit(hit_the_bug))
    :caught_panic => catch_panic(Gate)
  }

  hit_the_bug()
}

fn send(id: EventId, holding: Holding) {
  Bug.note_start()
  if id == bad_event { panic_holding(holding) }
}

fn flood() {
  key = tasks.Notify.new()
  for _ in 0..5000 { key.wake_all() }
}

fn meddle(meddling: Meddling) {
  match meddling {
    :set_speed => Show.set_speed(1)
    :resume => Show.resume()
    :report => _ = Show.report()
    :own_wakes => flood()
    :own_panics => catch_panic(Gate)
    :wakes_and_panics => {
      flood()
      catch_panic(Gate)
    }
  }
}

fn play_to_the_panic(holding: Holding) {
  live.play(Show, release => send(release.id, holding)) catch failure {
    if failure is live.SendPanicked(panicked) and panicked.id == bad_event { return }
    Console.print("{failure}")
  }

  panic("the play didn't name the send that panicked")
}

fn check(holding: Holding, meddling: Meddling, spacing: Duration, tries: Size) {
  Console.print("holding {holding}, beside {meddling}")
  for _ in 0..tries {
    events = List.filled_by(10, index => Event { at: Moment.epoch() + index * spacing, payload: 0 })
    plan = Plan.new([events])
    with Show = live.Player.new(plan), Gate = semaphore.Semaphore.new(8), Bug = Witness {} {
      cores.each(2, core => if core == 0 {
        play_to_the_panic(holding)
      } else {
        end = Clock.monotonic() + spacing * 15 / 2
        while Clock.monotonic() < end { meddle(meddling) }
      })
    }
  }
}

fn main() {
  for meddling in Meddling.all {
    for holding in Holding.all { check(holding, meddling, 2ms, tries: 10) }
  }

  for meddling in [Meddling.set_speed, :resume, :report] {
    check(:permit, meddling, 20ms, tries: 50)
  }

  check(:nothing, :set_speed, 20ms, tries: 50)
}
