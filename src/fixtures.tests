// Values that the tests of the pure modules share.
import ./throttle { Table, ThrottleState }

pub fn three_states() -> Table {
  [
    ThrottleState { name: "warm", enter_celsius: 70.0, exit_celsius: 65.0, throttled: false },
    ThrottleState { name: "hot", enter_celsius: 90.0, exit_celsius: 80.0 },
    ThrottleState { name: "critical", enter_celsius: 100.0, exit_celsius: 95.0 },
  ]
}
