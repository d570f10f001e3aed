// Examples of skipping ahead in a player.

import pace { Options, Plan, RecordedTime, Target }
import sim
import tasks
import pace/live { Player, play }
import ../../helpers { event, recorded }
import ./interruptions { stop_after }
import ./playing { Calls, Diary, Show, counts, is_on_plan, note, serve, the_six }

fn is_at(time: Duration, lap: Size = 0) -> Bool {
  Show.recorded_time() == RecordedTime { at: recorded(time), lap }
}

test "a skip takes effect at once, but doesn't start the clock or end a send" with Calls = Diary() {
  plan = Plan.new([[event(1h, "slow")], List.filled_by(4, hour => event(hour * 1h, "{hour}h"))])
  with Show = Player.new(plan) {
    Show.skip_to(Target { at: recorded(1h) })
    _ = tasks.sleep(5s)
    expect Show.status() == :paused and is_at(1h) and counts() == [(0, 0), (0, 1)]

    _ = tasks.all(
      () => play(Show, serve),
      () => {
        _ = tasks.sleep(2s)
        expect is_at(1h + 2s)
        Show.skip_to(Target { at: recorded(3h) })
      },
    )

    Calls.note("done")
    expect Calls.text() == "slow 5s, 1h 5s, 3h 7s, done 15s"
    expect counts() == [(1, 0), (2, 2)] and is_on_plan()
  }
}

test "a skip that leaves nothing ends the play, even in the caller's pause" with Calls = Diary() {
  pauses = each(false, true)
  with Show = Player.new(Plan.new([[event(0s, "a"), event(1h, "b")]])) {
    _ = tasks.all(
      () => play(Show, note),
      () => {
        _ = tasks.sleep(2s)
        if pauses { Show.pause() }
        Show.skip_to(Target { at: recorded(2h) })
      },
    )

    Calls.note("done")
    expect Calls.text() == "a 0s, done 2s" and counts() == [(1, 1)]
  }
}

test "a skip doesn't lift the caller's pause" with Calls = Diary() {
  with Show = Player.new(the_six()) {
    _ = tasks.all(
      () => play(Show, note),
      () => {
        _ = tasks.sleep(50ms)
        Show.pause()
        Show.skip_to(Target { at: recorded(400ms) })
        _ = tasks.sleep(950ms)
        Show.resume()
      },
    )

    expect Calls.text() == "e0 0s, e4 1s, e5 1.1s"
  }
}

test "a send can skip, with a lap and whole sessions, and is told of a refusal"
    with Calls = Diary() {
  plan = Plan.new(
    [[event(0s, "log in"), event(4s, "buy")], [event(1s, "quick"), event(3s, "pay")]],
    Options { repeat: :times(2) },
  )

  with Show = Player.new(plan) {
    play(Show, release => {
      note(release)
      if release.id.lap == 0 and release.payload == "quick" {
        expect Show.skip_to(Target { at: recorded(0s) }) fails :behind
        expect Show.skip_to(Target { at: recorded(0s), lap: 2 }) fails :no_such_lap
        Show.skip_to(Target { at: recorded(1s), lap: 1, whole_sessions: true })
        expect is_at(1s, lap: 1)
      }
    })

    expect Calls.text() == "log in 0s, quick 1s, quick 1s, pay 3s" and counts() == [(1, 3), (3, 1)]
  }
}

test "a skip between plays holds for the next, however the last one ended" with Calls = Diary() {
  sim.allow_panics(1)
  with Show = Player.new(the_six()) {
    if each(false, true) {
      stop_after(150ms, () => play(Show, note))
    } else {
      _ = tasks.within(150ms, () => play(Show, note))
    }

    _ = tasks.sleep(350ms)
    Show.skip_to(Target { at: recorded(350ms) })
    _ = tasks.sleep(500ms)
    expect Show.status() == :paused and is_at(350ms)

    play(Show, note)
    expect Calls.text() == "e0 0s, e1 100ms, e4 1.05s, e5 1.15s" and is_on_plan()
  }
}
