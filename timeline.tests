fn at(second: Int) -> Moment { Moment.epoch() + second * 1s }

fn span(from: Int, to: Int) -> Span { Span { from: at(from), to: at(to) } }

test "only a silence that's too long is shortened" {
  timeline = Timeline.new([span(200, 200), span(100, 100), span(103, 103), span(201, 201)], 3s)
  expect [100, 103, 200, 201].map(second => timeline.offset(at(second))) == [0s, 3s, 6s, 7s]
  expect timeline.length() == 7s
}

test "a busy span isn't a silence, even after a short one inside it has ended" {
  timeline = Timeline.new([span(0, 50), span(1, 2), span(40, 40)], 1s)
  expect timeline.offset(at(40)) == 40s and timeline.length() == 50s
}

test "an empty recording has no length" {
  timeline = Timeline.new([], 1s)
  expect timeline.length() == 0s and timeline.offset(at(5)) == 0s
}

test "a recording may span the whole range of time" {
  (first, last) = (Moment.epoch() - (1 << 59) * 1us, Moment.epoch() + (1 << 59) * 1us)
  busy = [Span { from: first, to: first }, Span { from: last, to: last }]
  expect Timeline.new(busy, 1s).offset(last) == 1s
  expect Timeline.new(busy, last - first).offset(last) == last - first
}

type Short = Int where 0 <= it <= 20

test "offsets agree with counting the seconds that are kept" (
  spans: List<(u8, Short)>,
  max_silence: Short,
) {
  timeline = Timeline.new(spans.map(((from, size)) => span(from, from + size)), max_silence * 1s)
  first = spans.map(((from, _)) => Int(from)).min() else return
  last = spans.map(((from, size)) => from + size).max() else return
  var kept = 0, silent = 0
  for second in first..=last {
    expect timeline.offset(at(second)) == kept * 1s
    if spans.any(((from, size)) => from <= second <= from + size) { silent = 0 }
    if not spans.any(((from, size)) => from <= second < from + size) { silent += 1 }
    if silent <= max_silence { kept += 1 }
  }
}
