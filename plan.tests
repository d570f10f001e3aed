import ./helpers { event }

test "a gap is shortened only where every session is silent" {
  sessions: List<List<Event<Text>>> = [
    [event(0s, "a"), event(4s, "b"), event(1h, "c")],
    [],
    [event(2s, "x")],
  ]

  expect Plan.new(sessions).length() == 1h
  plan = Plan.new(sessions, Options { max_silence: 3s })
  expect plan.steps[0].map(step => step.offset) == [0s, 4s, 7s] and plan.length() == 7s
}

test "a session's times may tie, but not go backward" {
  expect Plan.new([[event(1s, "a"), event(1s, "b")]]).length() == 0s
  expect Plan.new([[], [event(2s, "a"), event(1s, "b")]]) fails :out_of_order(1, 1)
  expect "{Problem.out_of_order(0, 2)}" == "event 2 of session 0 is earlier than the one before it"
}
