// Examples of calling `play` while another call of it is running.

import pace { EventId, Plan }
import sim
import tasks
import pace/live { AlreadyPlaying, Player, SendPanicked, play }
import ../../helpers { event }
import ./playing { Calls, Diary, Show, note, the_six, two_shoppers }

test "a play is refused until the running one has returned" with Calls = Diary() {
  with Show = Player.new(the_six()) {
    _ = tasks.all(
      () => {
        play(Show, release => {
          note(release)
          if release.payload == "e5" { _ = tasks.sleep(1s) }
        })

        Calls.note("returned")
      },
      () => tasks.map([150ms, 1s], delay => {
        _ = tasks.sleep(delay)
        expect play(Show, _ => Calls.note("intruder")) fails AlreadyPlaying {}
        Calls.note("refused")
      }),
    )

    _ = tasks.sleep(500ms)
    play(Show, note)
    Calls.note("returned")
    expect Calls.text()
      == "e0 0s, e1 100ms, refused 150ms, e2 200ms, e3 300ms, e4 400ms, e5 500ms, refused 1s, "
        + "returned 1.5s, returned 2s"
  }
}

expect "{AlreadyPlaying {}}" == "the player is already playing"

test "a play is refused while one that was canceled or had a panic waits for its sends"
    with Calls = Diary() {
  sim.allow_panics(1)
  panics = each(false, true)
  with Show = Player.new(two_shoppers()) {
    _ = tasks.all(
      () => {
        _ = tasks.within(3s, () => play(Show, release => {
          if release.payload == "slow" {
            as_cleanup(() => { _ = tasks.sleep(6s) })
          }

          if release.payload == "quick" and panics { panic("a bug in the caller") }
        })) catch SendPanicked(failure) {
          expect panics and failure.id == EventId { session: 1, index: 0, lap: 0 }
        }

        Calls.note("ended")
      },
      () => {
        _ = tasks.sleep(5s)
        expect play(Show, note) fails AlreadyPlaying {}
      },
    )

    expect Calls.text() == "ended 6s"
    play(Show, note)
    expect Show.status() == :finished
  }
}

test "a send can't play its own player" with Calls = Diary() {
  with Show = Player.new(Plan.new([[event(0s, "a"), event(1s, "b")]])) {
    play(Show, release => {
      note(release)
      expect play(Show, _ => Calls.note("intruder")) fails AlreadyPlaying {}
    })

    expect Calls.text() == "a 0s, b 1s"
  }
}
