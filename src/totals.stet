// Adds a log to a host's history, and works out what that does to each period's total.
part proofs/totals

import time { Date }
import ./calendar { PeriodKind }
import ./gaps { MaxGap }
import ./history {
  adds_only_parts_of, begins_normally, grew_from_lone, has_anything_new, is_free, is_joined,
  is_joined_up, is_new_interval, is_new_lone, is_laid_out, is_part_of, is_sound, is_well_formed,
  keeps_all_new, keeps_samples, micros_of, saved_micros, total_micros,
}
import ./piece { Piece, stands_for }
import ./replay { Position, Sample, Span, is_rising, level_after, throttled_micros }
import ./state { Host, Period, Pieces, State }
import ./throttle { Table }
import ./timeline { covered_near, pieces_near, span_of, stored }

pub data HistoryFull {}

// Returns the periods that the log had a bearing on, with their new totals, for the caller to save.
// Fails if it would raise the history's size to over `max_size`.
pub fn add_log(
  edit state: State,
  host_id: Str,
  host: Host,
  samples: [Sample],
  max_size: Size,
) -> List<(Date, Period)> {
  require samples.size >= 2, replay.is_in_time_order(samples)
  claim if fails { identical(state, old state) }
  claim identical(state, State { ..old state, pieces: state.pieces })
  claim keeps_samples((old state).pieces, state.pieces, host_id)

  spec before = old state.pieces
  spec states = (old state).table_of(host)
  spec max_gap = host.max_gap_seconds
  spec joined = timeline.joined_with_lone(before, host_id, samples, max_gap)

  // However full the history is, a log that would add nothing to it isn't refused.
  claim if fails and is_sound(before, host_id, states, max_gap) {
    has_anything_new(before, host_id, max_gap, joined)
  }

  // The history gains the log's intervals that count and overlap nothing in it, and its new lone
  // samples, and nothing else.
  claim if succeeds and is_sound(before, host_id, states, max_gap) {
    is_sound(state.pieces, host_id, states, max_gap)
      and keeps_all_new(before, state.pieces, host_id, max_gap, joined)
      and adds_only_parts_of(before, state.pieces, host_id, states, max_gap, joined)
  }

  // Each period's total moves by as much as the history's throttled time in it does.
  claim if succeeds and is_sound(before, host_id, states, max_gap) {
    every day: Date {
      if host.period.begins_on(day) and not result.any(listed => listed.0 == day) {
        total_micros(state.pieces, host_id, states, host.period.span(day))
          == total_micros(before, host_id, states, host.period.span(day))
      }
    }
  }

  claim if succeeds {
    every (day, period) in result {
      host.period.begins_on(day)
        and if is_sound(before, host_id, states, max_gap) {
          period.throttled.micros() - saved_micros(state, host_id, day)
            == total_micros(state.pieces, host_id, states, host.period.span(day))
              - total_micros(before, host_id, states, host.period.span(day))
        }
    }
  }

  claim if succeeds {
    every (day, period) in result {
      period.budget_seconds == state.period(host_id, host, day).budget_seconds
    }
  }

  // A history that's older than the limit may be over it.
  room = max(max_size - state.history_size(host_id), 0)
  var tally = Tally {
    states: state.table_of(host),
    max_gap: host.max_gap_seconds,
    kind: host.period,
  }

  log = timeline.joined_with_lone(state.pieces, host_id, samples, host.max_gap_seconds)
  add_new_parts(edit state.pieces, host_id, log, room, edit tally)
  proof if is_sound(before, host_id, states, max_gap) {
    stays_joined_outside(before, state.pieces, host_id, states, max_gap, span_of(log))
  }

  join_up(edit state.pieces, host_id, span_of(log), edit tally)
  tally.new_totals(state, host_id, host)
}

// How many microseconds an upload adds to each period's total. This is saved only once it's
// complete, since a total may overshoot on the way.
type Tally { states: Table, max_gap: MaxGap?, kind: PeriodKind, changes: Map<Date, Int> = Map() }
  claim every first_day, _ in @changes { @kind.begins_on(first_day) }

type Sign = Int where it == 1 or it == -1

fn Tally.count(edit self, counted: Piece, sign: Sign) {
  claim if is_well_formed(counted) {
    every day: Date {
      if @kind.begins_on(day) {
        (@changes.get(day) else 0)
          == ((old @changes).get(day) else 0) + sign * micros_of(counted, @states, @kind.span(day))
      }
    }
  }

  stretches = counted.replay(@states).stretches
  span = counted.observed()
  first_days = @kind.periods_in(span)
  for done, first_day in first_days {
    invariant every day: Date {
      (@changes.get(day) else 0)
        == ((old @changes).get(day) else 0)
          + if first_days[..done].has(day) {
            sign * micros_of(counted, @states, @kind.span(day))
          } else {
            0
          }
    }

    prove first_days.count_of(first_day) == 1 and not first_days[..done].has(first_day)
    micros = replay.time_within(stretches, @kind.span(first_day)).micros()
    @changes.get_or_insert(first_day, 0) += sign * micros
  }

  prove every day: Date {
    if is_well_formed(counted) and @kind.begins_on(day) and not @kind.has_time_in(day, span) {
      micros_of(counted, @states, @kind.span(day)) == 0
    }
  } by {
    history.replay_fits(@states, counted.start, counted.samples, @kind.span(day))
  }
}

fn Tally.new_totals(self, state: State, host_id: Str, host: Host) -> List<(Date, Period)> {
  claim every day, _ in @changes { result.any(listed => listed.0 == day) }
  claim every (day, period) in result {
    @changes.get(day) is some(change)
      and period.throttled.micros() == saved_micros(state, host_id, day) + change
      and period.budget_seconds == state.period(host_id, host, day).budget_seconds
  }

  @changes.map((first_day, change) => {
    was = state.period(host_id, host, first_day)
    throttled = Duration.checked_from_micros(was.throttled.micros() + change)
      else panic("a total fits in its period")
    (first_day, Period { ..was, throttled })
  })
}

// Every piece is saved by this, so that the tally keeps up.
fn save(edit pieces: Pieces, key: (Text, Moment), take saved: Piece, edit tally: Tally) {
  claim identical(pieces.row(key), some(old saved)) and pieces.differs_only_at(old pieces, key)
  claim if is_well_formed(old saved)
      and ((old pieces).row(key) is not some(was) or is_well_formed(was)) {
    tally.follows(old tally, old pieces, pieces, key.0)
  }

  if pieces.get(key) is some(was) { tally.count(was, sign: -1) }
  tally.count(saved, sign: 1)
  pieces.put(key, saved)
  proof history.total_after_edit(old pieces, pieces, key.0, tally.states, key.1)
}

fn add_new_parts(
  edit pieces: Pieces,
  host_id: Str,
  samples: [Sample],
  room: Size,
  edit tally: Tally,
) {
  proved require samples.size >= 2, is_rising(samples)
  claim if fails { identical(pieces, old pieces) }
  claim if fails and is_laid_out(old pieces, host_id) {
    has_anything_new(old pieces, host_id, tally.max_gap, samples)
  }

  claim only_adds(old pieces, pieces, host_id, span_of(samples))
  claim if succeeds and is_laid_out(old pieces, host_id) {
    is_laid_out(pieces, host_id)
      and tally.follows(old tally, old pieces, pieces, host_id)
      and adds_only_parts_of(old pieces, pieces, host_id, tally.states, tally.max_gap, samples)
      and keeps_all_new(old pieces, pieces, host_id, tally.max_gap, samples)
  }

  new = new_pieces(pieces, host_id, tally.states, tally.max_gap, samples)

  // Saving is the slow part, so a log that's refused doesn't keep other writers waiting for it.
  if growth(pieces, host_id, new) > room { fail HistoryFull {} }

  for done, added in new {
    // They come in order of time, so none runs into one that was added before it.
    invariant every key: (Text, Moment) {
      identical(pieces.row(key), (old pieces).row(key)) or any i in 0..done {
        key == (host_id, new[i].span().start) and identical(pieces.row(key), some(new[i]))
      }
    }

    invariant every i in 0..done {
      identical(pieces.row((host_id, new[i].span().start)), some(new[i]))
    }

    invariant only_adds(old pieces, pieces, host_id, span_of(samples))
    invariant if is_laid_out(old pieces, host_id) { is_laid_out(pieces, host_id) }
    invariant if is_laid_out(old pieces, host_id) {
      tally.follows(old tally, old pieces, pieces, host_id)
    }

    key = (host_id, added.span().start)
    if pieces.get(key) is some(was) and not (was.samples.size == 1 and added.keeps(was)) {
      panic("a new part replaces only the lone sample that it begins with")
    }

    save(edit pieces, key, added, edit tally)
  }
}

// Makes a piece of each part of a log that the history doesn't have yet.
fn new_pieces(
  pieces: Pieces,
  host_id: Str,
  states: Table,
  max_gap: MaxGap?,
  samples: [Sample],
) -> List<Piece> {
  proved require samples.size >= 2, is_rising(samples)
  claim every added in result {
    is_well_formed(added)
      and added.start.level == 0
      and added.start.sample.time == added.span().start
      and span_of(samples).start <= added.span().start <= span_of(samples).end
  }

  claim every added in result { is_part_of(states, max_gap, added.samples, samples) }
  claim every j in 0..result.size {
    every i in 0..j {
      result[i].span().end <= result[j].span().start
        and result[i].span().start < result[j].span().start
    }
  }

  claim if is_laid_out(pieces, host_id) {
    every added in result {
      is_free(pieces, host_id, added.span().start, added.span().end)
    }
  }

  claim if is_laid_out(pieces, host_id) and result.size > 0 {
    has_anything_new(pieces, host_id, max_gap, samples)
  }

  claim if is_laid_out(pieces, host_id) {
    every end in 1..samples.size {
      if is_new_interval(pieces, host_id, max_gap, samples, end) {
        any added in result {
          samples[end].time <= added.span().end
            and any first in 0..end { added.span().start == samples[first].time }
        }
      }
    }
  }

  claim if is_laid_out(pieces, host_id) {
    every at in 0..samples.size {
      if is_new_lone(pieces, host_id, max_gap, samples, at) {
        any added in result { added.span().start == samples[at].time }
      }
    }
  }

  parts = piece.new_parts(samples, covered_near(pieces, host_id, span_of(samples)), max_gap)
  made = parts.map(((first, last)) => Piece(states, samples[first..=last]))
  prove every i in 0..parts.size {
    made[i].span().start == samples[parts[i].0].time
      and made[i].span().end == samples[parts[i].1].time
  }

  prove if is_laid_out(pieces, host_id) and parts.size > 0 {
    if parts[0].0 == parts[0].1 {
      parts.has((parts[0].0, parts[0].0))
        and is_new_lone(pieces, host_id, max_gap, samples, parts[0].0)
    } else {
      piece.is_in_a_part(parts, parts[0].1)
        and is_new_interval(pieces, host_id, max_gap, samples, parts[0].1)
    }
  }

  made
}

// What new pieces add to their history's size. Each may take the place of a lone sample.
fn growth(pieces: Pieces, host_id: Str, new: [Piece]) -> Int {
  claim if new.is_empty() { result == 0 }

  new.sum(added => added.size() - (pieces.get((host_id, added.span().start))?.size() else 0))
}

// Has each piece begin where the one before it ended. That starts with those that are new in
// `changed`, and goes on past it for as long as it makes a difference.
fn join_up(edit pieces: Pieces, host_id: Str, changed: Span, edit tally: Tally) {
  claim only_moves_starts(old pieces, pieces, host_id)
  claim if is_laid_out(old pieces, host_id) {
    is_laid_out(pieces, host_id) and tally.follows(old tally, old pieces, pieces, host_id)
  }

  claim if is_laid_out(old pieces, host_id)
      and is_joined_outside(old pieces, host_id, tally.states, tally.max_gap, changed) {
    is_joined_up(pieces, host_id, tally.states, tally.max_gap)
  }

  var key = pieces_near(pieces, host_id, changed)[0]
  var previous_end = stored(pieces, key).replay(tally.states).end

  // One walk over a copy is much quicker than searching for each key among fresh edits.
  unedited = copy pieces
  for row in unedited.all().under(host_id).after(key) {
    invariant every other: (Text, Moment) {
      _rest.rows_left().has(other)
        == (other.0 == host_id and other.1 > key.1 and unedited.row(other) is not none)
    }

    invariant key.0 == host_id
      and pieces.row(key) is some(previous)
      and previous_end.sample.time == previous.span().end
      and previous_end.level == level_after(tally.states, previous.start.level, previous.samples)
    invariant every start: Moment {
      start <= key.1 or identical(pieces.row((host_id, start)), (old pieces).row((host_id, start)))
    }

    invariant if is_laid_out(old pieces, host_id) { is_laid_out(pieces, host_id) }

    invariant if is_laid_out(old pieces, host_id)
        and is_joined_outside(old pieces, host_id, tally.states, tally.max_gap, changed) {
      is_joined_through(pieces, host_id, tally.states, tally.max_gap, key.1)
    }

    spec before = pieces
    spec previous_key = key
    key = row.key()
    var next = row.value()
    prove key.0 == host_id and key.1 > previous_key.1
    prove history.has_none_between(pieces, host_id, previous_key.1, key.1)
    prove identical(pieces.row(key), some(next))
    start = next.start_after(previous_end, tally.max_gap)
    if start != next.start {
      next.start = start
      save(edit pieces, key, next, edit tally)
    } else if next.span().start > changed.end {
      return
    }

    proof if is_laid_out(old pieces, host_id)
        and is_joined_outside(old pieces, host_id, tally.states, tally.max_gap, changed) {
      joins_one_more(before, pieces, host_id, tally.states, tally.max_gap, previous_key.1, key.1)
    }

    previous_end = next.replay(tally.states).end
  }
}
