import ./fixtures { minutes, samples, three_states, worst_stretches }

fn stretches_of(readings: [(Int, Int)]) -> List<Stretch> {
  log = samples(readings)
  replay(three_states(), Position { sample: log[0], level: 0 }, log).stretches
}

test "an interval counts if it begins in a throttled state" {
  stretches = stretches_of([(0, 85), (1, 90), (3, 85), (7, 79), (15, 85), (31, 95)])
  expect time_within(stretches, minutes(0, 60)) == 6m
}

test "an interval is shared between the windows that it crosses" {
  stretches = stretches_of([(50, 95), (75, 20)])
  expect time_within(stretches, minutes(0, 60)) == 10m
  expect time_within(stretches, minutes(60, 120)) == 15m
  expect time_within(stretches, minutes(120, 180)) == 0s
}

test "a stretch runs through every throttled state, and ends with its window" {
  stretches = stretches_of([(0, 91), (1, 20), (5, 90), (6, 103), (8, 85), (20, 20)])
  expect worst_stretches(stretches, minutes(0, 10)) == [
    Stretch { span: minutes(5, 10), level: 3, peak_celsius: 103.0 },
    Stretch { span: minutes(0, 1), level: 2, peak_celsius: 91.0 },
  ]
}

test "the worst stretches are the five longest, and the earlier wins a tie" {
  var readings = List<(Int, Int)>()
  for i, length in [1, 4, 2, 9, 2, 4, 2] { readings.extend([(i * 10, 95), (i * 10 + length, 20)]) }

  expect worst_stretches(stretches_of(readings), minutes(0, 99)).map(stretch => stretch.span)
    == [minutes(30, 39), minutes(10, 14), minutes(50, 54), minutes(20, 22), minutes(40, 42)]
}
