// Maps recorded times to offsets from the start of a lap, with long silences shortened.

// A part of the recording in which something was going on. A lone event has `from == to`.
pub data Span { from: Moment, to: Moment } where from <= to

// A part of the recording that's kept whole. What lies between two stretches is cut.
type Stretch { from: Moment, length: Duration, offset: Duration }

pub type Timeline { stretches: List<Stretch> }
  claim are_in_order(@stretches)
  claim are_end_to_end(@stretches)

spec fn are_in_order(stretches: [Stretch]) -> Bool {
  every i, stretch in stretches {
    stretch.offset >= 0s and stretch.length >= 0s and every earlier in stretches[..i] {
      earlier.length < stretch.from - earlier.from
        and earlier.offset + earlier.length <= stretch.offset
    }
  }
}

spec fn are_end_to_end(stretches: [Stretch]) -> Bool {
  every i, stretch in stretches {
    stretch.is_in_range()
      and stretch.offset
        == if i == 0 { 0s } else { stretches[i - 1].offset + stretches[i - 1].length }
  }
}

// Moments run from -2^59 to 2^59 microseconds, so no sum of a stretch's times is clamped.
spec fn Stretch.is_in_range(self) -> Bool {
  @offset.micros() <= @from.micros() + (1 << 59) and @from.micros() + @length.micros() <= 1 << 59
}

spec fn Stretch.has(self, at: Moment) -> Bool { 0s <= at - @from < @length }

// Whether the microsecond that begins at `at` is played, and not cut.
pub spec fn Timeline.keeps(self, at: Moment) -> Bool {
  any stretch in @stretches { stretch.has(at) }
}

// Whether that microsecond is busy, or begins less than `max_silence` after a busy span.
pub spec fn is_near(busy: [Span], max_silence: Duration, at: Moment) -> Bool {
  any span in busy { span.from <= at and at - span.to < max_silence }
}

pub spec fn goes_past(busy: [Span], at: Moment) -> Bool {
  any span in busy { at < span.to }
}

// Keeps all that's busy, and at most `max_silence` of each gap in between. The spans may overlap,
// and be in any order.
pub fn Timeline.new(take busy: List<Span>, max_silence: Duration) -> Timeline {
  require max_silence >= 0s

  claim every at: Moment {
    result.keeps(at) == (is_near(busy, max_silence, at) and goes_past(busy, at))
  }

  busy.sort_by_int(span => span.from.micros())
  first = busy.first() else return Timeline { stretches: [] }
  var stretches = List<Stretch>(), open = Stretch { from: first.from, length: 0s, offset: 0s }
  for done, span in busy {
    invariant are_in_order(stretches + [open]) and are_end_to_end(stretches + [open])
    invariant every earlier in busy[..done] { earlier.to - open.from <= open.length }
    invariant if done == 0 {
      stretches.is_empty() and open.from == first.from and open.length == 0s
    } else {
      any earlier in busy[..done] { earlier.to - open.from == open.length }
    }

    invariant every at: Moment {
      (open.has(at) or any stretch in stretches { stretch.has(at) })
        == (at - open.from < open.length
          and any earlier in busy[..done] { earlier.from <= at and at - earlier.to < max_silence })
    }

    if span.from - open.from - open.length > max_silence {
      open.length += max_silence
      stretches.push(open)
      open = Stretch { from: span.from, length: 0s, offset: open.offset + open.length }
    }

    open.length = max(open.length, span.to - open.from)
  }

  stretches.push(open)
  Timeline { stretches }
}

// Returns the offset at which the last busy span ends.
pub fn Timeline.length(self) -> Duration {
  last = @stretches.last() else return 0s
  last.offset + last.length
}

// A time that's cut has the offset at which the cut is made, and one outside the recording has that
// of its nearer end.
pub fn Timeline.offset(self, at: Moment) -> Duration {
  claim 0s <= result <= @length()

  count = @stretches.partition_point(stretch => stretch.from <= at)
  if count == 0 { return 0s }
  stretch = @stretches[count - 1]
  stretch.offset + min(at - stretch.from, stretch.length)
}

// Returns the latest time in the recording that has this offset, or none if the recording is empty.
pub fn Timeline.latest_at(self, offset: Duration) -> Moment? {
  require 0s <= offset <= @length()

  claim if result is some(at) { @offset(at) == offset }
  claim if result is some(at) and offset < @length() {
    every later: Moment {
      if later > at { @offset(later) > offset }
    }
  }

  count = @stretches.partition_point(stretch => stretch.offset <= offset)
  stretch = try @stretches[..count].last()
  stretch.from + (offset - stretch.offset)
}

pub proof fn offsets_never_run_backward(timeline: Timeline, earlier: Moment, later: Moment) {
  require earlier <= later

  claim timeline.offset(earlier) <= timeline.offset(later)
}

// An offset is the number of microseconds that are kept before it.
pub proof fn offsets_count_what_is_kept(timeline: Timeline, at: Moment) {
  claim if at.micros() == -(1 << 59) { timeline.offset(at) == 0s }
  claim if at.micros() == 1 << 59 { timeline.offset(at) == timeline.length() }
  claim timeline.offset(at + 1us) - timeline.offset(at) == if timeline.keeps(at) { 1us } else { 0s }
}

// No part of a recording is stretched, one that's all kept is whole, and one that's all cut takes
// no time.
pub proof fn distances_follow_what_is_kept(timeline: Timeline, from: Moment, to: Moment) {
  require from <= to
  decreases (to - from).micros()

  spec distance = timeline.offset(to) - timeline.offset(from)
  claim 0s <= distance <= to - from
  claim distance == to - from or any at: Moment { from <= at < to and not timeline.keeps(at) }
  claim distance == 0s or any at: Moment { from <= at < to and timeline.keeps(at) }

  if from < to {
    offsets_count_what_is_kept(timeline, from)
    distances_follow_what_is_kept(timeline, from + 1us, to)
  }
}
