// Replays samples through a throttle table, to find when the host was throttled.
import ./throttle { Celsius, Level, Table, is_throttled, next_level }

pub data Sample { time: Moment, celsius: Celsius }

pub spec fn is_rising(samples: [Sample]) -> Bool {
  every j in 0..samples.size {
    every i in 0..j { samples[i].time < samples[j].time }
  }
}

pub fn is_in_time_order(samples: [Sample]) -> Bool {
  claim result == is_rising(samples)

  every i in 1..samples.size { samples[i - 1].time < samples[i].time }
}

// From `start` up to, but not including, `end`.
pub data Span { start: Moment, end: Moment }

pub fn Span.length(self) -> Duration { @end - @start }

// Returns the time that it has inside a window, if any.
pub fn Span.cut_to(self, window: Span) -> Span? {
  span = Span { start: max(@start, window.start), end: min(@end, window.end) }
  if span.start < span.end { span } else { none }
}

// Where a replay has got to: its latest sample, and the state that this left the host in.
pub data Position { sample: Sample, level: Level }

// An unbroken time that a host was throttled, with its hottest state and temperature in that time.
pub data Stretch { span: Span, level: Level, peak_celsius: Celsius }

pub data Replay { end: Position, stretches: List<Stretch> }

// The interval between two samples is spent in the state that the earlier one left the host in.
// Each throttled interval is a stretch of its own here, and a `Ranking` joins them.
pub fn replay(states: Table, start: Position, samples: [Sample]) -> Replay {
  claim result.end.sample.time == (samples.last() else start.sample).time
  claim result.end.level == level_after(states, start.level, samples)
  claim every window: Span {
    micros_within(result.stretches, window) == throttled_micros(states, start, samples, window)
  }

  var position = start, stretches = List<Stretch>()
  for done, sample in samples {
    invariant position.level == level_after(states, start.level, samples[..done])
    invariant position.sample.time
      == if done == 0 { start.sample.time } else { samples[done - 1].time }
    invariant every window: Span {
      micros_within(stretches, window) == throttled_micros(states, start, samples[..done], window)
    }

    Position { sample: previous, level } = position
    if is_throttled(states, level) {
      span = Span { start: previous.time, end: sample.time }
      stretches.push(Stretch { span, level, peak_celsius: previous.celsius })
    }

    position = Position { sample, level: next_level(states, level, sample.celsius) }
  }

  Replay { end: position, stretches }
}

pub spec fn level_after(states: Table, start: Level, samples: [Sample]) -> Level {
  last = samples.last() else return start
  next_level(states, level_after(states, start, samples[..samples.size - 1]), last.celsius)
}

// The sum of the sample intervals that were spent in throttled states, inside a window.
pub spec fn throttled_micros(
  states: Table,
  start: Position,
  samples: [Sample],
  window: Span,
) -> Int {
  last = samples.last() else return 0
  earlier = samples[..samples.size - 1]
  since = (earlier.last() else start.sample).time
  level = level_after(states, start.level, earlier)
  counts = 1 <= level <= states.size and states[level - 1].throttled
  throttled_micros(states, start, earlier, window)
    + if counts { overlap(since, last.time, window) } else { 0 }
}

spec fn micros_within(stretches: [Stretch], window: Span) -> Int {
  stretches.sum(stretch => overlap(stretch.span.start, stretch.span.end, window))
}

pub spec fn overlap(start: Moment, end: Moment, window: Span) -> Int {
  max(0, min(end, window.end).micros() - max(start, window.start).micros())
}

fn Stretch.cut_to(self, window: Span) -> Stretch? {
  Stretch { ..self, span: try @span.cut_to(window) }
}

fn Stretch.include(edit self, level: Level, celsius: Celsius) {
  @level = max(@level, level)
  if celsius > @peak_celsius { @peak_celsius = celsius }
}

pub fn time_within(stretches: [Stretch], window: Span) -> Duration {
  claim result.micros() == micros_within(stretches, window)

  var micros = 0
  for stretch in stretches {
    if stretch.cut_to(window) is some(part) { micros += part.span.length().micros() }
  }

  Duration.checked_from_micros(micros)
    else panic("stretches that don't overlap fit in their window")
}

const max_worst = 5

// Finds the longest stretches inside a window, without keeping them all. `latest` may still grow.
pub data Ranking { window: Span, longest: List<Stretch> = [], latest: Stretch? = none }

// Stretches have to be added in order of time.
pub fn Ranking.add(edit self, stretches: [Stretch]) {
  for stretch in stretches {
    part = stretch.cut_to(@window) else continue
    if edit @latest is some(latest) and latest.span.end == part.span.start {
      latest.span.end = part.span.end
      latest.include(part.level, part.peak_celsius)
    } else {
      @rank_latest()
      @latest = part
    }
  }
}

// Adds a reading that has no time that counts after it. It begins no interval, but it's part of any
// stretch that runs up to it, if it leaves the host throttled.
pub fn Ranking.add_last_reading(edit self, states: Table, last: Position) {
  if not is_throttled(states, last.level) or last.sample.time >= @window.end { return }
  if edit @latest is some(latest) and latest.span.end == last.sample.time {
    latest.include(last.level, last.sample.celsius)
  }
}

fn Ranking.rank_latest(edit self) {
  latest = @latest.take() else return
  place = @longest.count(stretch => stretch.span.length() >= latest.span.length())
  @longest.insert(place, latest)
  @longest.truncate(max_worst)
}

// Returns the longest first. A tie goes to the earlier one.
pub fn Ranking.worst(take self) -> List<Stretch> {
  @rank_latest()
  @longest
}
