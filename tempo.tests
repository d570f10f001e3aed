test "a change of speed moves only what hasn't been played" {
  var tempo = Tempo.new(2)
  expect tempo.time_of(position_of(10s)) == 5s

  tempo.set_speed(0.5, 3s)
  expect tempo.position_at(5s) == position_of(7s)
  expect [0s, 4s, 6s, 10s].map(at => tempo.time_of(position_of(at))) == [0s, 2s, 3s, 11s]
}

test "what's jumped over has the time of the jump" {
  var tempo = Tempo.new(2)
  tempo.jump(position_of(30s), 6s)
  expect tempo.position_at(7s) == position_of(32s)
  expect [10s, 12s, 20s, 30s, 40s].map(at => tempo.time_of(position_of(at)))
    == [5s, 6s, 6s, 6s, 11s]
}

test "the fastest speed works over the whole range of time after the farthest jump" {
  var tempo = Tempo.new(Speed.units(Int.max_value()))
  tempo.jump(farthest_jump, 0s)
  expect tempo.time_of(tempo.position_at(end_of_time)) == end_of_time
}

test "a time between two microseconds is rounded up" {
  expect Tempo.new(3).time_of(position_of(10us)) == 4us
}

test "many changes of speed lose nothing to rounding" {
  var tempo = Tempo.new(0.3)
  for tick in 1..=1000 {
    tempo.set_speed(if tick % 2 == 0 { 0.3 } else { 0.7 }, tick * 1us)
  }

  expect tempo.position_at(1ms) == position_of(500us)
}

test "the slowest and fastest speeds work over the whole range of time" {
  expect Tempo.new(0.000001).time_of(position_of(1s)) == 1_000_000s
  expect Tempo.new(0.000001).time_of(position_of(end_of_time)) == end_of_time

  var tempo = Tempo.new(Speed.units(Int.max_value()))
  tempo.set_speed(1, end_of_time - 1s)
  expect tempo.time_of(tempo.position_at(end_of_time)) == end_of_time
}

test "time_of is the first time at which a position is reached" (
  first: Speed,
  changes: List<(u8, Speed, u8?)>,
  micros: u16,
) {
  var tempo = Tempo.new(first), played = 0s
  var reached: List<Position> = [0]
  for (length, speed, jump) in changes {
    for _ in 0..length {
      played += 1us
      reached.push(tempo.position_at(played))
    }

    tempo.set_speed(speed, played)
    if jump is some(distance) {
      reached[reached.size - 1] += position_of(Int(distance) * 1us)
      tempo.jump(reached[reached.size - 1], played)
    }
  }

  position = position_of(Int(micros) * 1us)
  match reached.find_where(each => each >= position) {
    some(tick) => expect tempo.time_of(position) == tick * 1us
    none => expect tempo.time_of(position) > played
  }
}
