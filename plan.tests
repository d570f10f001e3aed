import ./helpers { dependent, event }

test "a gap is shortened only where every session is silent" {
  sessions: List<List<Event<Text>>> = [
    [event(0s, "a"), event(4s, "b"), event(1h, "c")],
    [],
    [event(2s, "x")],
  ]

  expect Plan.new(sessions).length() == 1h
  plan = Plan.new(sessions, Options { max_silence: 3s })
  expect plan.steps[0].map(step => step.offset) == [0s, 4s, 7s] and plan.length() == 7s
}

test "a session's times may tie, but not go backward" {
  expect Plan.new([[event(1s, "a"), event(1s, "b")]]).length() == 0s
  expect Plan.new([[], [event(2s, "a"), event(1s, "b")]]) fails :out_of_order(1, 1)
  expect "{Problem.out_of_order(0, 2)}" == "event 2 of session 0 is earlier than the one before it"
}

test "a wait for a response is never shortened, and a think time only on request" {
  sessions: List<List<Event<Text>>> = [[event(0s, "a"), dependent(100s, "b", think: 90s)]]
  whole = Plan.new(sessions, Options { max_silence: 2s })
  expect whole.length() == 100s and whole.steps[0][1].dependency?.think == 90s

  short = Plan.new(sessions, Options { max_silence: 2s, shortens_think_times: true })
  expect short.length() == 12s and short.steps[0][1].dependency?.think == 2s
}

test "an event can only wait for an earlier one" {
  expect Plan.new([[dependent(0s, "a", 0s)]]) fails :no_request(0, 0)
  expect Plan.new([
    [event(0s, "a"), dependent(1s, "b", 0s, request: each(1, 2))],
  ]) fails :no_request(0, 1)
}

test "a think time has to fit between its request and its event" {
  expect Plan.new([[event(0s, "a"), dependent(1s, "b", each(0s, 1s))]]).length() == 1s
  expect Plan.new([
    [event(0s, "a"), dependent(1s, "b", each(-1us, 1s + 1us))],
  ]) fails :bad_think_time(0, 1)
}

test "an endless loop has to take some time" {
  endless = Options { repeat: :endless }
  expect Plan.new([[event(0s, "a")]], endless) fails :endless_instant
  expect Plan.new([[event(0s, "a")]], Options { ..endless, lap_gap: 1us }).length() == 0s
  expect Plan<Text>.new([[]], endless).length() == 0s
}
