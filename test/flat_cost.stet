// Checks that a release costs about as much with a crowd of sends in flight as with one, since that
// cost delays every session. It counts CPU time, which leaves out a busy machine's other work.
// A test can't do this job, since work takes no time on its clock.

import cores
import pace { Event, Plan, Wait }
import semaphore
import tasks
import pace/live
import ./support/cpu { cpu_time }
import ./support/panics { catch_panic }

const crowd = 50_000
const releases = 5000

// Noise can spoil a comparison, but a cost that grows with the crowd spoils them all.
const attempts = 5

// The ways in which the measured session's events come up for release.
// - `overdue`: they're all due, and each send returns at once.
// - `answered`: each waits for the response to the one before.
// - `timed`: each also has a think time, so `play` sleeps until it's due.
// - `rolling`: each send ends the oldest one in flight, and takes its place. In a crowd, that one
//   has left the processor's caches, which about doubles the cost by itself.
// - `panicking`: they're answered, after catching a panic that came while they held a permit.
// - `flooded`: the same, once another core has sent so many wakes that some went astray.
// - `nested`: they're answered, after playing a player of their own whose send panics.
// - `beside`: they're answered, while a task beside the play catches such panics without a break.
table Traffic | allowed_ratio: Int {
  overdue     | 3
  answered    | 3
  timed       | 3
  rolling     | 8
  panicking   | 3
  flooded     | 3
  nested      | 3
  beside      | 3
}

// The slow sends either hold up a session each, or are all in the measured session.
type Layout = apart | together

shared port Show = live.Player<Int>
shared port Inner = live.Player<Int>
shared port Gate = semaphore.Semaphore
shared port Meter = Readings { read, readings, cost }

type Readings { times: List<Duration> = [] }

fn Readings.read(edit self) { @times.push(cpu_time()) }

fn Readings.readings(self) -> Size { @times.size }

fn Readings.cost(self) -> Duration { @times[1] - @times[0] }

// The payloads count up in the order of release, and the slow sends come first.
fn recording(traffic: Traffic, layout: Layout, in_flight: Size) -> List<List<Event<Int>>> {
  think = if traffic is :timed { 20us } else { 0s }
  is_marked = traffic is not (:overdue | :rolling)
  slow = List.filled_by(in_flight, number => Event { at: Moment.epoch(), payload: number })
  quick = List.filled_by(releases + 1, index => Event {
    at: Moment.epoch() + index * think,
    payload: in_flight + index,
    wait: if is_marked and index > 0 { Wait { think } } else { none },
  })

  never_reached = Event { at: Moment.epoch() + 24h, payload: -1, wait: Wait { think: 24h } }
  match layout {
    :apart => slow.map(event => copy [event, never_reached][..]) + [quick]
    :together => [slow + quick]
  }
}

fn play_inner() {
  with Inner = live.Player.new(Plan.new([[Event { at: Moment.epoch(), payload: 0 }]])) {
    live.play(Inner, _ => panic("a bad reply"))
  }
}

fn flood() {
  key = tasks.Notify.new()
  cores.each(2, core => if core == 0 {
    _ = key.wait_until(50ms, () => false)
  } else {
    for _ in 0..100_000 { key.wake_all() }
  })
}

fn disturb(traffic: Traffic) {
  if traffic is :flooded {
    flood()
    Show.resume()
  }

  while traffic is :beside and Meter.readings() < 2 and tasks.sleep(0s) is :woke {
    if Meter.readings() == 1 { catch_panic(Gate) }
  }
}

// Returns the nanoseconds of CPU time that a release takes, with this many slow sends in flight.
fn measure(traffic: Traffic, layout: Layout, in_flight: Size) -> Int {
  last = in_flight + releases
  ends = List.filled_by(last, _ => tasks.Notify.new())
  done = tasks.Notify.new()
  plan = Plan.new(recording(traffic, layout, in_flight))
  with Show = live.Player.new(plan), Meter = Readings {}, Gate = semaphore.Semaphore.new(8) {
    if traffic is :flooded { Show.pause() }
    tasks.cancel_when(
      () => {
        disturb(traffic)
        _ = done.wait_until(forever, () => Meter.readings() == 2)
      },
      () => live.play(Show, release => {
        number = release.payload
        if number == in_flight or number == last { Meter.read() }
        if number == last { return done.wake_all() }
        if number < in_flight {
          _ = ends[number].wait()
          return
        }

        match traffic {
          :overdue => {}
          :answered | :timed | :beside => _ = tasks.sleep(0s)
          :rolling => {
            ends[number - in_flight].wake_all()
            _ = ends[number].wait()
          }
          :panicking | :flooded => catch_panic(Gate)
          :nested => play_inner() catch _ {}
        }
      }) catch _ {
        panic("the play failed")
      },
    )

    Meter.cost().micros() * 1000 / releases
  }
}

fn is_flat(traffic: Traffic, layout: Layout) -> Bool {
  for _ in 0..attempts {
    (alone, crowded) = (measure(traffic, layout, 1), measure(traffic, layout, crowd))
    Console.print("{traffic}, {layout}: {alone}ns a release, and {crowded}ns in a crowd")
    if crowded <= alone * traffic.allowed_ratio { return true }
  }

  false
}

fn main() {
  for layout in Layout.all {
    for traffic in Traffic.all {
      if not is_flat(traffic, layout) { panic("a release costs more with more sends in flight") }
    }
  }
}
