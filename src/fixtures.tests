// Values that the tests of the pure modules share.
import ./replay { Ranking, Sample, Span, Stretch }
import ./throttle { Table, ThrottleState }

pub fn three_states() -> Table {
  [
    ThrottleState { name: "warm", enter_celsius: 70.0, exit_celsius: 65.0, throttled: false },
    ThrottleState { name: "hot", enter_celsius: 90.0, exit_celsius: 80.0 },
    ThrottleState { name: "critical", enter_celsius: 100.0, exit_celsius: 95.0 },
  ]
}

// The time that's `n` minutes after Monday 2027-02-01 began.
pub fn minute(n: Int) -> Moment { Moment.from_seconds(1_801_440_000) + 1m * n }

pub fn minutes(start: Int, end: Int) -> Span { Span { start: minute(start), end: minute(end) } }

// Makes a sample of each minute and temperature.
pub fn samples(readings: [(Int, Int)]) -> List<Sample> {
  readings.map(((n, celsius)) => Sample { time: minute(n), celsius: F64(celsius) })
}

// A temperature near the thresholds of `three_states`.
pub type Reading = Int where 60 <= it <= 105

pub fn worst_stretches(stretches: [Stretch], window: Span) -> List<Stretch> {
  var ranking = Ranking { window }
  ranking.add(stretches)
  ranking.worst()
}
