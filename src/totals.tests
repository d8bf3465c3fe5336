// Compares the totals with a plain model, which looks at a host's whole history minute by minute.
import ./fixtures { Reading, minute, minutes, samples, three_states }
import ./state { Model }

fn rig() -> Host {
  Host {
    manager: "ann",
    name: "rig",
    model_id: "m",
    owner_email: "ann@example.com",
    period: :day,
    budget_seconds: 600,
  }
}

fn with_model() -> State {
  var state = State {}
  state.models.insert(("ann", "m"), Model { name: "rack", states: three_states() })
  state
}

fn upload(edit state: State, host: Host, log: [Sample]) {
  for (first_day, period) in add_log(edit state, "h", host, log) {
    state.periods.put(("h", first_day), period)
  }
}

// What the host's sensor read, and how many minutes after the reading before.
type Gap = Int where 1 <= it <= 7
data Step { gap: Gap, celsius: Reading }

// A log is a run of those readings. It may be sent in any order, and may overlap others.
type Place = Int where 0 <= it < 24
type Intervals = Int where 1 <= it <= 6
data Upload { first: Place, intervals: Intervals }

// Returns the state and the temperature in each throttled minute. Each state has its own latch.
fn throttled_minutes(readings: [(Int, Int)], logs: [(Int, Int)]) -> Map<Int, (Int, Int)> {
  known = readings.filter(((at, _)) => logs.any(((first, last)) => first <= at <= last))
  var is_hot = false, is_critical = false, found = Map<Int, (Int, Int)>()
  for i in 1..known.size {
    (start, celsius) = known[i - 1]
    end = known[i].0
    is_hot = celsius >= 90 or (is_hot and celsius >= 80)
    is_critical = celsius >= 100 or (is_critical and celsius >= 95)
    is_watched = end - start <= 5 or logs.any(((first, last)) => first <= start and end <= last)
    if is_watched and (is_hot or is_critical) {
      for at in start..end {
        found[at] = (if is_critical { 3 } else { 2 }, celsius)
      }
    }
  }

  found
}

fn longest_runs(throttled: Map<Int, (Int, Int)>, start: Int, end: Int) -> List<Stretch> {
  var runs = List<Stretch>(), at = start
  while at < end {
    var run = List<(Int, Int)>()
    while at + run.size < end and throttled.get(at + run.size) is some(found) { run.push(found) }

    if run.map(found => found.0).max() is some(level)
        and run.map(found => found.1).max() is some(peak) {
      runs.push(Stretch { span: minutes(at, at + run.size), level, peak_celsius: F64(peak) })
    }

    at += run.size + 1
  }

  copy runs.sorted_by(run => -run.span.length()).first_items(5)
}

test "totals and worst stretches match the model after each upload, in any order" (
  steps: [Step; 30],
  uploads: List<Upload>,
) {
  // Midnight comes partway through.
  var readings = List<(Int, Int)>(), at = -30
  for step in steps {
    at += step.gap
    readings.push((at, step.celsius))
  }

  host = rig()
  var state = with_model(), logs = List<(Int, Int)>()
  for Upload { first, intervals } in uploads.first_items(12) {
    upload(edit state, host, samples(readings[first..=first + intervals]))
    logs.push((readings[first].0, readings[first + intervals].0))
    throttled = throttled_minutes(readings, logs)
    for (start, end) in [(-30, 0), (0, 200)] {
      day = time.date(minute(start))
      total = state.periods.get(("h", day))?.throttled else 0s
      expect total == 1m * throttled.count((n, _) => start <= n < end)
      expect worst_stretches(state, "h", host, day) == longest_runs(throttled, start, end)
    }
  }
}

test "a late log changes every later log that stays between the thresholds" {
  var state = with_model()
  for start in [100, 200, 300] {
    upload(edit state, rig(), samples([(start, 85), (start + 10, 85)]))
  }

  day = ("h", time.date(minute(0)))
  expect state.periods.get(day)?.throttled == 0s
  upload(edit state, rig(), samples([(0, 20), (10, 90)]))
  expect state.periods.get(day)?.throttled == 30m
}

test "a stretch that's longer than a segment is still one stretch" {
  var state = with_model()
  monthly = Host { ..rig(), period: :month }
  upload(edit state, monthly, samples(List.filled_by(10_001, n => (n, 95))))
  expect state.segments.size() == 3
  expect worst_stretches(state, "h", monthly, time.date(minute(0)))
    == [Stretch { span: minutes(0, 10_000), level: 2, peak_celsius: 95.0 }]
}
