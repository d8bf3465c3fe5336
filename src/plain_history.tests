// A slow, plain model of a host's history, written from SPEC.md and NOTES.md. It keeps every
// sample, replays them all for each question, and calls none of the code that it checks.
import time { Date }
import ./calendar { PeriodKind }
import ./replay { Sample, Span, Stretch }
import ./throttle { Table }

// `intervals` has each pair of neighboring samples that was kept, in order of time.
pub data PlainHistory { states: Table, kind: PeriodKind, intervals: List<(Sample, Sample)> = [] }

pub fn PlainHistory.add(edit self, log: [Sample]) {
  for i in 1..log.size {
    (from, to) = (log[i - 1], log[i])
    if @intervals.all(((start, end)) => end.time <= from.time or to.time <= start.time) {
      @intervals.push((from, to))
    }
  }

  @intervals.sort_by(((start, _)) => start.time)
}

// Lists both ends of each interval, so the time before an end at an even index is between logs.
fn PlainHistory.ends(self) -> List<Sample> { @intervals.flat_map(((start, end)) => [start, end]) }

fn counts(ends: [Sample], i: Int) -> Bool {
  is_gap = i % 2 == 0
  not (is_gap and ends[i].time - ends[i - 1].time > 5m)
}

// Returns the throttled intervals. Each state has its own latch, and the hottest that's on decides.
fn PlainHistory.throttled(self) -> List<Stretch> {
  ends = @ends()
  var is_on = List.filled(@states.size, false), found = List<Stretch>()
  for i in 1..ends.size {
    (from, to) = (ends[i - 1], ends[i])
    for n, state in @states {
      if from.celsius >= state.enter_celsius { is_on[n] = true }
      if from.celsius < state.exit_celsius { is_on[n] = false }
    }

    hottest = is_on.find_last_where(on => on) else continue
    if @states[hottest].throttled and counts(ends, i) {
      span = Span { start: from.time, end: to.time }
      found.push(Stretch { span, level: hottest + 1, peak_celsius: from.celsius })
    }
  }

  found
}

fn PlainHistory.period_of(self, moment: Moment) -> Date {
  var date = time.date(moment)
  while (@kind is :week and date.weekday() != 1) or (@kind is :month and date.day != 1) {
    date = Date.from_day_number(date.day_number() - 1)
  }

  date
}

// Returns the microseconds that count in each period that has any, by its first day.
pub fn PlainHistory.observed_micros(self) -> Map<Date, Int> {
  ends = @ends()
  var periods = Map<Date, Int>()
  for i in 1..ends.size {
    var start = ends[i - 1].time
    while start < ends[i].time and counts(ends, i) {
      end = min(ends[i].time, start.round_down(24h) + 24h)
      periods.get_or_insert(@period_of(start), 0) += (end - start).micros()
      start = end
    }
  }

  periods
}

// Returns each period's unbroken stretches, in order of time, by its first day.
pub fn PlainHistory.stretches(self) -> Map<Date, List<Stretch>> {
  var periods = Map<Date, List<Stretch>>()
  for Stretch { span, level, peak_celsius } in @throttled() {
    var start = span.start
    while start < span.end {
      end = min(span.end, start.round_down(24h) + 24h)
      edit runs = periods.get_or_insert(@period_of(start), [])
      if edit runs.last() is some(run) and run.span.end == start {
        run.span.end = end
        run.level = max(run.level, level)
        if peak_celsius > run.peak_celsius { run.peak_celsius = peak_celsius }
      } else {
        runs.push(Stretch { span: Span { start, end }, level, peak_celsius })
      }

      start = end
    }
  }

  periods
}
