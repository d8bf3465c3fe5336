// Replays samples through a throttle table, to find when the host was throttled.
import ./throttle { Celsius, Level, Table, is_throttled, next_level }

pub data Sample { time: Moment, celsius: Celsius }

// From `start` up to, but not including, `end`.
pub data Span { start: Moment, end: Moment }

pub fn Span.length(self) -> Duration { @end - @start }

// Where a replay has got to: its latest sample, and the state that this left the host in.
pub data Position { sample: Sample, level: Level }

// An unbroken time that a host was throttled, with its hottest state and temperature in that time.
pub data Stretch { span: Span, level: Level, peak_celsius: Celsius }

pub data Replay { end: Position, stretches: List<Stretch> }

// The interval between two samples is spent in the state that the earlier one left the host in.
// Each throttled interval is a stretch of its own here, and a `Ranking` joins them.
pub fn replay(states: Table, start: Position, samples: [Sample]) -> Replay {
  var position = start, stretches = List<Stretch>()
  for sample in samples {
    Position { sample: previous, level } = position
    if is_throttled(states, level) {
      span = Span { start: previous.time, end: sample.time }
      stretches.push(Stretch { span, level, peak_celsius: previous.celsius })
    }

    position = Position { sample, level: next_level(states, level, sample.celsius) }
  }

  Replay { end: position, stretches }
}

fn Stretch.cut_to(self, window: Span) -> Stretch? {
  span = Span { start: max(@span.start, window.start), end: min(@span.end, window.end) }
  if span.start < span.end { Stretch { ..self, span } } else { none }
}

pub fn time_within(stretches: [Stretch], window: Span) -> Duration {
  var total = 0s
  for stretch in stretches {
    if stretch.cut_to(window) is some(part) { total += part.span.length() }
  }

  total
}

const max_worst = 5

// Finds the longest stretches inside a window, without keeping them all. `latest` may still grow.
pub data Ranking { window: Span, longest: List<Stretch> = [], latest: Stretch? = none }

// Stretches have to be added in order of time.
pub fn Ranking.add(edit self, stretches: [Stretch]) {
  for stretch in stretches {
    part = stretch.cut_to(@window) else continue
    if edit @latest is some(latest) and latest.span.end == part.span.start {
      latest.span.end = part.span.end
      latest.level = max(latest.level, part.level)
      if part.peak_celsius > latest.peak_celsius { latest.peak_celsius = part.peak_celsius }
    } else {
      @rank_latest()
      @latest = part
    }
  }
}

fn Ranking.rank_latest(edit self) {
  latest = @latest.take() else return
  place = @longest.count(stretch => stretch.span.length() >= latest.span.length())
  @longest.insert(place, latest)
  @longest.truncate(max_worst)
}

// Returns the longest first. A tie goes to the earlier one.
pub fn Ranking.worst(take self) -> List<Stretch> {
  @rank_latest()
  @longest
}
