// Maps recorded times to offsets from the start of a lap, with long silences shortened.

// A part of the recording in which something was going on. A lone event has `from == to`.
pub data Span { from: Moment, to: Moment } where from <= to

// A part of the recording that's kept whole. What lies between two stretches is skipped.
type Stretch { from: Moment, length: Duration, offset: Duration }

pub type Timeline { stretches: List<Stretch> }
  claim are_in_order(@stretches)

spec fn are_in_order(stretches: [Stretch]) -> Bool {
  every i, stretch in stretches {
    stretch.offset >= 0s and stretch.length >= 0s and every earlier in stretches[..i] {
      earlier.from <= stretch.from and earlier.offset + earlier.length <= stretch.offset
    }
  }
}

// Keeps all that's busy, and at most `max_silence` of each gap in between. The spans may overlap,
// and be in any order.
pub fn Timeline.new(take busy: List<Span>, max_silence: Duration) -> Timeline {
  require max_silence >= 0s

  busy.sort_by_int(span => span.from.micros())
  first = busy.first() else return Timeline { stretches: [] }
  var stretches = List<Stretch>(), open = Stretch { from: first.from, length: 0s, offset: 0s }
  for span in busy {
    if span.from - open.from - open.length > max_silence {
      open.length += max_silence
      stretches.push(open)
      open = Stretch { from: span.from, length: 0s, offset: open.offset + open.length }
    }

    open.length = max(open.length, span.to - open.from)
  }

  stretches.push(open)
  Timeline { stretches }
}

// Returns the offset at which the last busy span ends.
pub fn Timeline.length(self) -> Duration {
  last = @stretches.last() else return 0s
  last.offset + last.length
}

// A time that's skipped has the offset at which the skip is made, and one outside the recording has
// that of its nearer end.
pub fn Timeline.offset(self, at: Moment) -> Duration {
  claim 0s <= result <= @length()

  count = @stretches.partition_point(stretch => stretch.from <= at)
  if count == 0 { return 0s }
  stretch = @stretches[count - 1]
  stretch.offset + min(at - stretch.from, stretch.length)
}

pub proof fn offsets_never_run_backward(timeline: Timeline, earlier: Moment, later: Moment) {
  require earlier <= later

  claim timeline.offset(earlier) <= timeline.offset(later)
}
