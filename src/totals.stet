// Adds a log to a host's history, and works out what that does to each period's total.
import time { Date }
import ./calendar { PeriodKind }
import ./replay { Position, Sample, Span, Stretch }
import ./segment { Segment }
import ./state { Host, Period, State }
import ./throttle { Table }

// Returns the periods that the log had a bearing on, with their new totals, for the caller to save.
pub fn add_log(
  edit state: State,
  host_id: Str,
  host: Host,
  samples: [Sample],
) -> List<(Date, Period)> {
  claim identical(state, State { ..old state, segments: state.segments })
  claim keeps_samples(old state, state)

  states = state.table_of(host)
  log_span = Span { start: samples[0].time, end: samples[samples.size - 1].time }
  covered = segments_near(state, host_id, log_span).map(key => stored(state, key).span())
  var tally = Tally { states, kind: host.period }
  for (first, last) in segment.new_parts(samples, covered) {
    added = Segment(states, samples[first..=last])
    tally.count(added, sign: 1)
    state.segments.insert((host_id, added.span().start), added)
  }

  join_up(edit state, host_id, log_span, edit tally)
  tally.changes.map((first_day, change) => {
    was = state.periods.get((host_id, first_day))
      else Period { budget_seconds: host.budget_seconds }
    (first_day, Period { ..was, throttled: was.throttled + change })
  })
}

spec fn keeps_samples(before: State, after: State) -> Bool {
  every key: (Text, Moment) {
    before.segments.row(key) is not some(was)
      or (after.segments.row(key) is some(now) and identical(now.samples, was.samples))
  }
}

// How much an upload changes each period's total. This is saved only once it's complete, since a
// total may overshoot on the way.
type Tally { states: Table, kind: PeriodKind, changes: Map<Date, Duration> = Map() }

fn Tally.count(edit self, counted: Segment, sign: Int) {
  stretches = counted.replay(@states).stretches
  for first_day in @kind.periods_in(Span {
    start: counted.start.sample.time,
    end: counted.span().end,
  }) {
    @changes.get_or_insert(first_day, 0s) += replay.time_within(stretches, @kind.span(first_day))
      * sign
  }
}

// Has each segment begin where the one before it ended. That starts with those that are new in
// `changed`, and goes on past it for as long as it makes a difference.
fn join_up(edit state: State, host_id: Str, changed: Span, edit tally: Tally) {
  claim identical(state, State { ..old state, segments: state.segments })
  claim keeps_samples(old state, state)

  var key = segments_near(state, host_id, changed)[0]
  var previous_end = stored(state, key).replay(tally.states).end
  while state.segments.all().under(host_id).after(key).limit(1).keys() is [next_key] {
    key = next_key
    var next = stored(state, key)
    start = next.start_after(previous_end)
    if start != next.start {
      tally.count(next, sign: -1)
      next.start = start
      tally.count(next, sign: 1)
      state.segments.put(key, next)
    } else if next.span().start >= changed.end {
      return
    }

    previous_end = next.replay(tally.states).end
  }
}

// Returns the keys of the segments that begin in `span`, and of the last one to begin before it.
fn segments_near(state: State, host_id: Str, span: Span) -> List<(Text, Moment)> {
  start = (host_id, span.start)
  state.segments.all().under(host_id).before(start).reversed().limit(1).keys()
    + state.segments.all().under(host_id).from(start).before((host_id, span.end)).keys()
}

fn stored(state: State, key: (Text, Moment)) -> Segment {
  state.segments.get(key) else panic("the key was just read from this table")
}

pub fn worst_stretches(state: State, host_id: Str, host: Host, first_day: Date) -> List<Stretch> {
  states = state.table_of(host)
  window = host.period.span(first_day)

  // A segment's replay may begin shortly before its first sample.
  reach = Span { start: window.start, end: window.end + segment.max_gap }
  var ranking = replay.Ranking { window }
  for key in segments_near(state, host_id, reach) {
    ranking.add(stored(state, key).replay(states).stretches)
  }

  ranking.worst()
}
