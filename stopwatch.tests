const start = MonotonicTime.distant_past() + 1h

test "a pause stops played time, and moves only what comes after it" {
  var watch = Stopwatch.new(start)
  watch.advance(start + 2s)
  watch.pause()
  watch.advance(start + 12s)
  expect watch.played == 2s
  expect watch.live_time(2s) == start + 2s and watch.live_time(3s) is none

  watch.resume()
  watch.advance(start + 13s)
  expect watch.played == 3s
  expect watch.live_time(2s) == start + 2s and watch.live_time(3s) == start + 13s
}

test "pausing or resuming twice is the same as doing it once" {
  var watch = Stopwatch.new(start)
  for second in 1..=4 {
    watch.advance(start + second * 1s)
    if second <= 2 { watch.pause() } else { watch.resume() }
  }

  expect watch.played == 2s and watch.live_time(5s) == start + 7s
}

test "an old reading of the clock doesn't turn it back" {
  var watch = Stopwatch.new(start)
  watch.advance(start + 5s)
  watch.advance(start + 1s)
  expect watch.now == start + 5s and watch.played == 5s
}
