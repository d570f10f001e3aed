// Examples of when a player sends each event, and of what a slow send holds up.

import pace { Event, Plan }
import tasks
import pace/live { Player, play }
import ../../helpers { dependent, event }
import ./playing { Calls, Diary, Show, serve, two_shoppers }

test "a slow call holds up only its own session" with Calls = Diary() {
  with Show = Player.new(two_shoppers(), 2) {
    play(Show, serve)
    expect Calls.text() == "slow 0s, quick 1s, pay 4s, buy 12s, leave 12s"
    expect Show.report().map(row => row.slip) == [9s, 0s]
  }
}

// The calls begin 1ms apart, since a test's clock moves on if thousands of tasks start together.
test "thousands of slow calls in flight hold up no other session" with Calls = Diary() {
  crowd = 5000
  var sessions = List<List<Event<Text>>>()
  for number in 0..crowd {
    sessions.push([event(number * 2ms, "slow"), dependent(number * 2ms + 6s, "buy", think: 4s)])
  }

  sessions.push([event(12s, "quick"), dependent(18s, "pay", think: 4s)])
  with Show = Player.new(Plan.new(sessions), 2) {
    play(Show, serve)
    expect Calls.time_of("quick") == 6s and Calls.time_of("pay") == 9s
    expect Show.report().count(row => row.worst.slipped > 0s) == 0
    expect Show.report().count(row => row.slip == 9s) == crowd
  }
}

test "a slow call doesn't hold up an event that isn't marked as waiting" with Calls = Diary() {
  with Show = Player.new(Plan.new([[event(0s, "slow"), event(1s, "ping")]])) {
    play(Show, serve)
    Calls.note("done")
    expect Calls.text() == "slow 0s, ping 1s, done 10s"
  }
}

test "another task sees a stalled session's slip grow" with Calls = Diary() {
  with Show = Player.new(two_shoppers(), 2) {
    _ = tasks.all(
      () => play(Show, serve),
      () => {
        _ = tasks.sleep(7s)
        expect Show.status() == :waiting
        expect Show.report().map(row => row.slip) == [6s, 0s]
      },
    )
  }
}
