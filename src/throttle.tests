import ./fixtures { three_states }

fn levels(states: Table, temperatures: [Celsius]) -> List<Int> {
  var level: Level = 0, seen = List<Int>()
  for celsius in temperatures {
    level = next_level(states, level, celsius)
    seen.push(level)
  }

  seen
}

test "a state is entered at its entry threshold, and left only below its exit threshold" {
  expect levels(three_states(), [89.9, 90.0, 85.0, 80.0, 79.9, 85.0]) == [1, 2, 2, 2, 1, 1]
}

test "one sample can cross several states" {
  expect levels(three_states(), [20.0, 100.0, 20.0, 100.0, 85.0]) == [0, 3, 0, 3, 2]
}

test "a hotter state may have the lower exit threshold" {
  states: Table = [
    ThrottleState { name: "hot", enter_celsius: 90.0, exit_celsius: 85.0 },
    ThrottleState { name: "latched", enter_celsius: 100.0, exit_celsius: 60.0 },
  ]
  expect levels(states, [90.0, 84.0, 100.0, 70.0, 59.0]) == [1, 0, 2, 2, 0]
}

expect [0, 1, 2, 3].map(level => is_throttled(three_states(), level)) == [false, false, true, true]
