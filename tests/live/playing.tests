// A player, some recordings and a diary of its sends, for the examples in this folder.

import pace { Plan, Release }
import tasks
import pace/live { Player }
import ../../helpers { dependent, event }

pub shared port Show = Player<Text>

// Notes when each call of `send` began and ended.
pub shared port Calls = Diary { note, time_of, names, text }

pub type Diary { start: MonotonicTime, entries: List<(Text, Duration)> = [] }

pub fn Diary.new() -> Diary { Diary { start: Clock.monotonic() } }

pub fn Diary.note(edit self, what: Str) { @entries.push((what, Clock.monotonic() - @start)) }

pub fn Diary.time_of(self, what: Str) -> Duration {
  entry = @entries.first_where(((name, _)) => name == what) else panic("{what} never happened")
  entry.1
}

pub fn Diary.names(self) -> List<Text> { @entries.map(((name, _)) => name) }

pub fn Diary.text(self) -> Text { @entries.map(((name, at)) => "{name} {at}").join(", ") }

pub fn two_shoppers() -> Plan<Text> {
  Plan.new([
    [event(0s, "slow"), dependent(6s, "buy", think: 4s), event(6s, "leave")],
    [event(2s, "quick"), dependent(8s, "pay", think: 4s)],
  ]) catch e {
    panic("{e}")
  }
}

pub fn serve(release: Release<Text>) {
  Calls.note(release.payload)
  _ = tasks.sleep(if release.payload == "slow" { 10s } else { 500ms })
}

// One session of unmarked events, 100ms apart.
pub fn the_six() -> Plan<Text> {
  Plan.new([List.filled_by(6, index => event(index * 100ms, "e{index}"))]) catch e { panic("{e}") }
}

pub fn note(release: Release<Text>) { Calls.note(release.payload) }

pub fn is_on_plan() -> Bool {
  Show.report().all(row => row.worst.original == 0s and row.slip == 0s)
}

pub fn counts() -> List<(Int, Int)> { Show.report().map(row => (row.released, row.skipped)) }
