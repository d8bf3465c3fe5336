// A slow, plain model of a host's history, written from SPEC.md and NOTES.md. It keeps every
// sample, replays them all for each question, and calls none of the code that it checks.
import time { Date }
import ./calendar { PeriodKind }
import ./replay { Sample, Span, Stretch }
import ./throttle { Table }

// `intervals` has each pair of neighboring samples that was kept.
pub data PlainHistory {
  states: Table,
  kind: PeriodKind,
  max_gap: Duration? = none,
  intervals: List<(Sample, Sample)> = [],
  lone: List<Sample> = [],
}

pub fn PlainHistory.add(edit self, log: [Sample]) {
  for i in 1..log.size {
    (from, to) = (log[i - 1], log[i])
    if @is_near(from, to)
        and @intervals.all(((start, end)) => end.time <= from.time or to.time <= start.time) {
      @keep(from, to)
    }
  }

  for sample in log {
    if log.all(other => other.time == sample.time or not @is_near(sample, other))
        and @lone.all(other => other.time != sample.time)
        and @intervals.all(((start, end)) => end.time < sample.time or sample.time < start.time) {
      @lone.push(sample)
    }
  }
}

fn PlainHistory.is_near(self, a: Sample, b: Sample) -> Bool {
  max(a.time, b.time) - min(a.time, b.time) <= (@max_gap else return true)
}

// The lone samples in an interval, or at its ends, stand.
fn PlainHistory.keep(edit self, from: Sample, to: Sample) {
  var run = @lone.filter(sample => from.time <= sample.time <= to.time)
  for end in [from, to] {
    if run.all(sample => sample.time != end.time) { run.push(end) }
  }

  run.sort_by(sample => sample.time)
  for i in 1..run.size { @intervals.push((run[i - 1], run[i])) }

  @lone.retain(sample => not (from.time <= sample.time < to.time))
}

// Lists both ends of each interval in order of time, and each lone sample twice. So the time before
// an end at an even index is a gap.
fn PlainHistory.ends(self) -> List<Sample> {
  pairs = @intervals + @lone.map(sample => (sample, sample))
  pairs.sorted_by(((start, end)) => (start.time, end.time)).flat_map(((start, end)) => [start, end])
}

fn PlainHistory.counts(self, ends: [Sample], i: Int) -> Bool {
  is_gap = i % 2 == 0
  not (is_gap and ends[i].time - ends[i - 1].time > (@max_gap else 5m))
}

// Returns the state that each reading leaves the host in, if that's throttled. Each state has its
// own latch, and the hottest that's on decides.
fn PlainHistory.throttled_levels(self, ends: [Sample]) -> List<Int?> {
  var is_on = List.filled(@states.size, false), levels = List<Int?>()
  for reading in ends {
    for n, state in @states {
      if reading.celsius >= state.enter_celsius { is_on[n] = true }
      if reading.celsius < state.exit_celsius { is_on[n] = false }
    }

    hottest = is_on.find_last_where(on => on)
    levels.push(if hottest is some(n) and @states[n].throttled { n + 1 } else { none })
  }

  levels
}

// Returns the throttled intervals.
fn PlainHistory.throttled(self) -> List<Stretch> {
  ends = @ends()
  levels = @throttled_levels(ends)
  var found = List<Stretch>()
  for i in 1..ends.size {
    (from, to) = (ends[i - 1], ends[i])
    if levels[i - 1] is some(level) and @counts(ends, i) {
      span = Span { start: from.time, end: to.time }
      found.push(Stretch { span, level, peak_celsius: from.celsius })
    }
  }

  found
}

fn PlainHistory.counts_after(self, ends: [Sample], moment: Moment) -> Bool {
  any i in 1..ends.size {
    @counts(ends, i) and ends[i - 1].time <= moment < ends[i].time
  }
}

fn PlainHistory.period_of(self, moment: Moment) -> Date {
  var date = time.date(moment)
  while (@kind is :week and date.weekday() != 1) or (@kind is :month and date.day != 1) {
    date = Date.from_day_number(date.day_number() - 1)
  }

  date
}

// Returns the microseconds that count in each period that has any, by its first day.
pub fn PlainHistory.observed_micros(self) -> Map<Date, Int> {
  ends = @ends()
  var periods = Map<Date, Int>()
  for i in 1..ends.size {
    var start = ends[i - 1].time
    while start < ends[i].time and @counts(ends, i) {
      end = min(ends[i].time, start.round_down(24h) + 24h)
      periods.get_or_insert(@period_of(start), 0) += (end - start).micros()
      start = end
    }
  }

  periods
}

// Returns each period's unbroken stretches, in order of time, by its first day.
pub fn PlainHistory.stretches(self) -> Map<Date, List<Stretch>> {
  var periods = Map<Date, List<Stretch>>()
  for Stretch { span, level, peak_celsius } in @throttled() {
    var start = span.start
    while start < span.end {
      end = min(span.end, start.round_down(24h) + 24h)
      edit runs = periods.get_or_insert(@period_of(start), [])
      if edit runs.last() is some(run) and run.span.end == start {
        run.span.end = end
        run.level = max(run.level, level)
        if peak_celsius > run.peak_celsius { run.peak_celsius = peak_celsius }
      } else {
        runs.push(Stretch { span: Span { start, end }, level, peak_celsius })
      }

      start = end
    }
  }

  // A stretch also has the reading that ends it, if that's in its period, leaves the host throttled
  // and has no time that counts after it.
  ends = @ends()
  for i, throttled_level in @throttled_levels(ends) {
    level = throttled_level else continue
    edit runs = periods.get(@period_of(ends[i].time)) else continue
    for edit run in runs {
      if run.span.end == ends[i].time and not @counts_after(ends, ends[i].time) {
        run.level = max(run.level, level)
        if ends[i].celsius > run.peak_celsius { run.peak_celsius = ends[i].celsius }
      }
    }
  }

  periods
}
