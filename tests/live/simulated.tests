// Examples that have to hold however the tasks interleave, and through simulated faults.

import pace { EventId }
import sim
import tasks
import pace/live { AlreadyPlaying, Player, SendPanicked, TaskStopped, play }
import ./playing { Calls, Diary, Show, counts, note, serve, the_six, two_shoppers }

test "of two plays at once, the second is refused, and a panic fails the first"
    with Calls = Diary() {
  sim.allow_panics(1)
  with Show = Player.new(two_shoppers(), 2) {
    simulate(
      only: [],
      () => tasks.all(
        () => {
          expect play(Show, release => {
            serve(release)
            if release.payload == "slow" { panic("a bug in the caller") }
          }) fails SendPanicked { id: EventId { session: 0, index: 0, lap: 0 } }
        },
        () => {
          _ = tasks.sleep(500ms)
          expect play(Show, serve) fails AlreadyPlaying {}
        },
      ),
    )

    play(Show, serve)
    expect Show.status() == :finished and Calls.time_of("buy") >= 12s
  }
}

// A send that's stopped fails the play, so that fault is left to the next test.
test "order and think times hold however the tasks interleave" {
  simulate(except: [:task_panic], () => with Calls = Diary(), Show = Player.new(two_shoppers(), 2) {
    _ = tasks.all(
      () => play(Show, release => {
        serve(release)
        Calls.note("{release.payload} answered")
      }),
      () => for _ in 0..3 {
        _ = tasks.sleep(Sim.below(5) * 1s)
        Show.pause()
        Show.set_speed(sim.one_of([0.5, 2]))
        _ = tasks.sleep(Sim.below(2) * 1s)
        Show.resume()
      },
    )

    expect Show.report().map(row => row.released) == [3, 2]
    expect Calls.time_of("buy") - Calls.time_of("slow answered") >= 2s
    expect Calls.time_of("pay") - Calls.time_of("quick answered") >= 2s
    expect Calls.text().cut_text("leave").0.contains("buy")
  })
}

// A send that's stopped as it makes its first note has still begun.
fn notes_tried() -> List<Text> { Calls.note.calls.map(call => call.args.what) }

test "wherever a send's task is stopped, each event is sent once, and no return is blamed"
    with Calls = Diary() {
  simulate(() => with Show = Player.new(the_six()) {
    while Show.status() is not :finished {
      play(Show, release => {
        note(release)
        _ = tasks.sleep(150ms)
        Calls.note("returned {release.id.index}")
      }) catch failure {
        if failure is SendPanicked(panicked) {
          expect notes_tried().has("e{panicked.id.index}")
          expect not Calls.names().has("returned {panicked.id.index}")
        } else {
          expect failure is TaskStopped(_)
        }
      }
    }

    expect notes_tried().filter(name => name.starts_with("e")).join(" ") == "e0 e1 e2 e3 e4 e5"
    expect counts() == [(6, 0)]
  })
}
