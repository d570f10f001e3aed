// Takes the pauses out of live time. What's left is called played time, which starts at 0s.

// A pause that has ended. `total` is its length plus that of all the pauses before it.
type Pause { played: Duration, total: Duration }

pub type Stopwatch {
  pub readonly start: MonotonicTime,
  pub readonly now: MonotonicTime,
  pub readonly played: Duration = 0s,
  pub readonly is_paused: Bool = false,
  pauses: List<Pause> = [],
}
  claim 0s <= @played <= @now - @start
  claim every pause in @pauses {
    0s <= pause.played <= @played and 0s <= pause.total <= @now - @start - @played
  }
  claim every i, pause in @pauses {
    every earlier in @pauses[..i] {
      earlier.played <= pause.played and earlier.total <= pause.total
    }
  }

  // While it runs, its pauses account for all the time that wasn't played.
  claim @is_paused or (@pauses.last()?.total else 0s) == @now - @start - @played

pub fn Stopwatch.new(start: MonotonicTime) -> Stopwatch { Stopwatch { start, now: start } }

// Returns how much will have been played by `now`, unless there's a pause or a resume first.
// A time that has already passed counts as the present.
pub fn Stopwatch.played_at(self, now: MonotonicTime) -> Duration {
  claim result >= @played

  if @is_paused or now < @now { @played } else { @played + (now - @now) }
}

pub fn Stopwatch.advance(edit self, now: MonotonicTime) {
  claim keeps_the_past(old self, self)
  claim @now == max(old @now, now)
  claim @played - old @played == if @is_paused { 0s } else { @now - old @now }

  @played = @played_at(now)
  @now = max(@now, now)
}

pub fn Stopwatch.pause(edit self) {
  claim keeps_the_past(old self, self)

  @is_paused = true
}

pub fn Stopwatch.resume(edit self) {
  claim keeps_the_past(old self, self)

  if not @is_paused { return }
  @pauses.push(Pause { played: @played, total: @now - @start - @played })
  @is_paused = false
}

// Returns the first live time at which this much had been played, or will have been. It's none if
// that lies beyond a pause that hasn't ended.
pub fn Stopwatch.live_time(self, played: Duration) -> MonotonicTime? {
  if @is_paused and played > @played { return none }
  count = @pauses.partition_point(pause => pause.played < played)
  @start + played + if count == 0 { 0s } else { @pauses[count - 1].total }
}

spec fn keeps_the_past(before: Stopwatch, after: Stopwatch) -> Bool {
  after.played >= before.played and every played: Duration {
    if played <= before.played { after.live_time(played) == before.live_time(played) }
  }
}

pub proof fn live_time_never_runs_backward(watch: Stopwatch, earlier: Duration, later: Duration) {
  require earlier <= later

  claim if watch.live_time(later) is some(second) {
    watch.live_time(earlier) is some(first) and first <= second
  }
}

// The two directions of the mapping agree, up to the end of the clock's range.
pub proof fn played_once_its_time_comes(watch: Stopwatch, played: Duration, now: MonotonicTime) {
  require not watch.is_paused, played >= 0s, watch.now <= now < MonotonicTime.distant_future()

  claim watch.live_time(played) is some(time) and (time <= now) == (played <= watch.played_at(now))
}
