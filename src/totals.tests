// Compares the totals with two plain models. The one here goes minute by minute, for logs of the
// same readings. The one in plain_history.tests takes any table, and logs that disagree.
import ./fixtures { Reading, minute, minutes, samples, three_states }
import ./log_file
import ./plain_history { PlainHistory }
import ./replay { Stretch }
import ./state { Model, max_history_size }
import ./stretches { worst_stretches }
import ./throttle { ThrottleState }

fn rig() -> Host {
  Host {
    manager: "ann",
    name: "rig",
    model_id: "m",
    owner_email: "ann@example.com",
    period: :day,
    budget_seconds: 600,
  }
}

fn with_model(states: Table = three_states()) -> State {
  var state = State {}
  state.models.insert(("ann", "m"), Model { name: "rack", states })
  state
}

fn upload(edit state: State, host: Host, log: [Sample], max_size: Size = max_history_size) {
  for (first_day, period) in add_log(edit state, "h", host, log, max_size) {
    state.periods.put(("h", first_day), period)
  }
}

// What the host's sensor read, and how many minutes after the reading before.
type Gap = Int where 1 <= it <= 7
data Step { gap: Gap, celsius: Reading }

// A log is a run of those readings. It may be sent in any order, and may overlap others.
type Place = Int where 0 <= it < 24
type Intervals = Int where 1 <= it <= 6
data Upload { first: Place, intervals: Intervals }

// Returns the state and the temperature in each throttled minute. Each state has its own latch. A
// throttled reading with no watched time after it goes with the minute before, if that's in its
// day.
fn throttled_minutes(readings: [(Int, Int)], logs: [(Int, Int)]) -> Map<Int, (Int, Int)> {
  known = readings.filter(((at, _)) => logs.any(((first, last)) => first <= at <= last))
  var is_hot = false, is_critical = false, found = Map<Int, (Int, Int)>()
  for i, (start, celsius) in known {
    end = if i + 1 < known.size { known[i + 1].0 } else { 24 * 60 }
    is_hot = celsius >= 90 or (is_hot and celsius >= 80)
    is_critical = celsius >= 100 or (is_critical and celsius >= 95)
    is_watched = end - start <= 5 or logs.any(((first, last)) => first <= start and end <= last)
    if not (is_hot or is_critical) { continue }

    level = if is_critical { 3 } else { 2 }
    if is_watched {
      for at in start..end { found[at] = (level, celsius) }
    } else if start != 0 and found.get(start - 1) is some(before) {
      found[start - 1] = (max(before.0, level), max(before.1, celsius))
    }
  }

  found
}

fn longest_runs(throttled: Map<Int, (Int, Int)>, start: Int, end: Int) -> List<Stretch> {
  var runs = List<Stretch>(), at = start
  while at < end {
    var run = List<(Int, Int)>()
    while at + run.size < end and throttled.get(at + run.size) is some(found) { run.push(found) }

    if run.map(found => found.0).max() is some(level)
        and run.map(found => found.1).max() is some(peak) {
      runs.push(Stretch { span: minutes(at, at + run.size), level, peak_celsius: F64(peak) })
    }

    at += run.size + 1
  }

  copy runs.sorted_by(run => -run.span.length()).first_items(5)
}

test "totals and worst stretches match the model after each upload, in any order" (
  steps: [Step; 30],
  uploads: List<Upload>,
) {
  // Midnight comes partway through.
  var readings = List<(Int, Int)>(), at = -30
  for step in steps {
    at += step.gap
    readings.push((at, step.celsius))
  }

  host = rig()
  var state = with_model(), logs = List<(Int, Int)>()
  for Upload { first, intervals } in uploads.first_items(12) {
    upload(edit state, host, samples(readings[first..=first + intervals]))
    logs.push((readings[first].0, readings[first + intervals].0))
    throttled = throttled_minutes(readings, logs)
    for (start, end) in [(-30, 0), (0, 200)] {
      day = time.date(minute(start))
      total = state.periods.get(("h", day))?.throttled else 0s
      expect total == 1m * throttled.count((n, _) => start <= n < end)
      expect worst_stretches(state, "h", host, day) == longest_runs(throttled, start, end)
    }
  }
}

// Thresholds and readings are multiples of five degrees, so that they often meet exactly. A state's
// exit may be below those of the cooler states, and any state may be unthrottled.
type Fives = Int where 1 <= it <= 6
data DrawnState { rise: Fives, band: Fives, throttled: Bool }
type DrawnTable = List<DrawnState> where 1 <= it.size <= 4

fn table_from(drawn: DrawnTable) -> Table {
  var states = List<ThrottleState>(), enter = 50
  for DrawnState { rise, band, throttled } in drawn {
    enter += 5 * rise.ceil_div(3)
    (enter_celsius, exit_celsius) = (F64(enter), F64(enter - 5 * band))
    states.push(ThrottleState { name: "at {enter}", enter_celsius, exit_celsius, throttled })
  }

  states
}

// A log's samples are whole ticks from its origin, give or take a microsecond.
table Tick    | length: Duration {
  short       | 150s
  longest_gap | 5m
  hours       | 8h
  days        | 24h * 3
}

table Origin        | day: Str {
  every_kind_begins | "2027-02-01"
  leap_day          | "2024-02-29"
  new_year          | "2026-01-01"
}

type Jitter = Int where -1 <= it <= 1
type Ticks = Int where 1 <= it <= 3
type FirstTick = Int where -16 <= it <= 8
type Heat = Int where 7 <= it <= 18
data DrawnSample { ticks: Ticks, jitter: Jitter, heat: Heat }
type DrawnSize = Int where 2 <= it <= 10
data DrawnLog { first: FirstTick, size: DrawnSize, samples: [DrawnSample; 10] }

fn log_from(drawn: DrawnLog, origin: Origin, tick: Tick) -> List<Sample> {
  day = Date.parse(origin.day) else panic("that's a date")
  var log = List<Sample>(), at = day.start_of_day() + tick.length * drawn.first
  for DrawnSample { ticks, jitter, heat } in drawn.samples[..drawn.size] {
    log.push(Sample { time: at + 1us * jitter, celsius: F64(5 * heat) })
    at += tick.length * ticks
  }

  log
}

// The samples that are kept, plus 10 for each piece.
fn counted_size(state: State) -> Int {
  pieces = state.pieces.all().values()
  pieces.sum(piece => piece.samples.size) + 10 * pieces.size
}

fn expect_same(state: State, host: Host, plain: PlainHistory) {
  expect state.history_size("h") == counted_size(state)
  expected = plain.stretches()
  expect expected.all((first_day, _) => state.periods.has(("h", first_day)))
  observed = plain.observed_micros()
  expect observed.keys().sorted() == state.periods.all().keys().map(key => key.1)
  for ((_, first_day), period) in state.periods.all().to_list() {
    expect state.observed("h", host.period.span(first_day)).micros() == observed.get(first_day)
    runs = expected.get(first_day) else []
    expect period.throttled.micros() == runs.sum(run => (run.span.end - run.span.start).micros())
    expect worst_stretches(state, "h", host, first_day)
      == runs.sorted_by(run => run.span.start - run.span.end).first_items(5)
  }
}

test "any table, kind of period and logs give the plain history's figures" (
  drawn_table: DrawnTable,
  kind: PeriodKind,
  origin: Origin,
  ticks: [Tick; 2],
  drawn_logs: [DrawnLog; 6],
) {
  logs = List.filled_by(drawn_logs.size, i => log_from(drawn_logs[i], origin, ticks[i % 2]))
  compare_with_plain(table_from(drawn_table), Host { ..rig(), period: kind }, logs)
}

// A host's gap is a whole number of ticks, so an interval may be just over or under it.
type GapTicks = Int where 1 <= it <= 2
type ShortTick = Tick where it is not :days

fn gapped(kind: PeriodKind, tick: ShortTick, gap: GapTicks) -> Host {
  Host { ..rig(), period: kind, max_gap_seconds: tick.length.seconds() * gap }
}

test "so do the logs of a host that has a gap" (
  drawn_table: DrawnTable,
  kind: PeriodKind,
  origin: Origin,
  tick: ShortTick,
  gap: GapTicks,
  drawn_logs: [DrawnLog; 6],
) {
  logs = drawn_logs.map(drawn => log_from(drawn, origin, tick))
  compare_with_plain(table_from(drawn_table), gapped(kind, tick, gap), logs)
}

fn compare_with_plain(states: Table, host: Host, logs: [List<Sample>]) {
  max_gap = host.max_gap_seconds.map(seconds => Duration.from_seconds(seconds))
  var state = with_model(states), plain = PlainHistory { states, kind: host.period, max_gap }
  for log in logs {
    upload(edit state, host, log)
    plain.add(log)
    expect_same(state, host, plain)
  }

  // Sending them all again changes nothing.
  for log in reverse logs { upload(edit state, host, log, max_size: 0) }

  expect_same(state, host, plain)
}

// Each period's first day, total, observed time and worst stretches.
fn figures(state: State, host: Host) -> List<(Date, Duration, Duration, List<Stretch>)> {
  state.periods.all().to_list().map((((_, first_day), period)) => {
    observed = state.observed("h", host.period.span(first_day))
    (first_day, period.throttled, observed, worst_stretches(state, "h", host, first_day))
  })
}

type Cut = Int where 0 <= it < 10

test "runs of one series give what one log would, however they're cut, repeated or ordered" (
  drawn_table: DrawnTable,
  kind: PeriodKind,
  tick: ShortTick,
  gap: GapTicks,
  drawn: DrawnLog,
  cuts: [(Cut, Cut); 8],
) {
  (states, host) = (table_from(drawn_table), gapped(kind, tick, gap))
  series = log_from(DrawnLog { ..drawn, size: 10 }, :every_kind_begins, tick)
  var state = with_model(states), sent = Set<Int>()
  for (a, b) in cuts {
    (first, last) = (min(a, b), max(a, b))
    if first == last { continue }
    upload(edit state, host, series[first..=last])
    for i in first..=last { sent.add(i) }

    var whole = with_model(states)
    upload(edit whole, host, sent.keys().sorted().map(i => series[i]))
    expect figures(state, host) == figures(whole, host)
  }
}

// The last layout has a line break and a character of two bytes inside a quoted cell.
type Layout = celsius_last | time_last | note_last

fn file_of(log: [Sample], layout: Layout, line_break: Str) -> Text {
  cells = log.map(sample => ("{time.Timestamp.of(sample.time)}", "{sample.celsius}"))
  lines = ([("time", "celsius")] + cells).map(((taken_at, celsius)) => match layout {
    :celsius_last => "{taken_at},{celsius}{line_break}"
    :time_last => "{celsius},{taken_at}{line_break}"
    :note_last => "{taken_at},{celsius},\"fan{line_break}20°\"{line_break}"
  })

  lines.join("")
}

test "the beginning of a file, cut at any byte, and then all of it give what the whole would" (
  drawn_table: DrawnTable,
  kind: PeriodKind,
  tick: ShortTick,
  gap: GapTicks?,
  drawn: DrawnLog,
  layout: Layout,
  is_crlf: Bool,
) {
  host = if gap is some(ticks) { gapped(kind, tick, ticks) } else { Host { ..rig(), period: kind } }
  log = log_from(drawn, :new_year, tick)
  file = file_of(log, layout, if is_crlf { "\r\n" } else { "\n" })
  expect log_file.read(file, minute(0)) == log
  var whole = with_model(table_from(drawn_table))
  upload(edit whole, host, log)

  for size in 0..file.size {
    beginning = log_file.read(file.bytes[..size], minute(0)) catch _ { continue }
    var state = with_model(table_from(drawn_table))
    upload(edit state, host, beginning)
    upload(edit state, host, log)
    expect figures(state, host) == figures(whole, host)
  }
}

// How far the limit is above the size that a log would leave. It may be below what's kept already.
type Slack = Int where -40 <= it <= 2

test "a log is refused exactly if it would raise the size to over the limit, and changes nothing" (
  drawn_table: DrawnTable,
  tick: Tick,
  drawn_logs: [(DrawnLog, Slack); 6],
) {
  host = Host { ..rig(), max_gap_seconds: each(none, some(300), some(57_600)) }
  var state = with_model(table_from(drawn_table))
  for (drawn, slack) in drawn_logs {
    log = log_from(drawn, :new_year, tick)
    var unlimited = copy state
    upload(edit unlimited, host, log)
    (was, size) = (state.pieces.all().to_list(), counted_size(unlimited))
    limit = max(size + slack, 0)
    if size > limit and size > counted_size(state) {
      expect upload(edit state, host, log, limit) fails HistoryFull {}
      expect state.pieces.all().to_list() == was
      upload(edit state, host, log, max_size: size)
    } else {
      upload(edit state, host, log, limit)
    }

    expect state.pieces.all().to_list() == unlimited.pieces.all().to_list()
    expect state.history_size("h") == size
  }
}

test "a host is throttled or not by its hottest state, which may have the lowest exit" {
  var state = with_model([
    ThrottleState { name: "hot", enter_celsius: 90.0, exit_celsius: 85.0 },
    ThrottleState { name: "fans", enter_celsius: 100.0, exit_celsius: 60.0, throttled: false },
  ])
  day = ("h", time.date(minute(0)))
  upload(
    edit state,
    rig(),
    samples([(100, 92), (104, 70), (106, 92), (114, 59), (130, 92), (146, 92)]),
  )
  expect state.periods.get(day)?.throttled == 28m

  // It turns out to have been in the unthrottled state until it fell below 60.
  upload(edit state, rig(), samples([(0, 90), (1, 100)]))
  expect state.periods.get(day)?.throttled == 17m
}

test "a late log changes every later log that stays between the thresholds" {
  var state = with_model()
  for start in [100, 200, 300] {
    upload(edit state, rig(), samples([(start, 85), (start + 10, 85)]))
  }

  day = ("h", time.date(minute(0)))
  expect state.periods.get(day)?.throttled == 0s
  upload(edit state, rig(), samples([(0, 20), (10, 90)]))
  expect state.periods.get(day)?.throttled == 30m
}

test "a stretch that's longer than a piece is still one stretch" {
  var state = with_model()
  monthly = Host { ..rig(), period: :month }
  upload(edit state, monthly, samples(List.filled_by(10_001, n => (n, 95))))
  expect state.pieces.size() == 3
  expect worst_stretches(state, "h", monthly, time.date(minute(0)))
    == [Stretch { span: minutes(0, 10_000), level: 2, peak_celsius: 95.0 }]
}
