// What it means for a host's saved history and totals to be right. Only claims use this.
part proofs/history

import time { Date }
import ./gaps { MaxGap, is_run, is_silence, stands_alone }
import ./piece { Piece, stands_for }
import ./replay { Position, Sample, Span, is_rising, level_after, throttled_micros }
import ./state { Pieces, State }
import ./throttle { Table }

// `State.rules` has every route and job prove that it keeps this true.
pub spec fn all_are_right(state: State) -> Bool {
  every host_id: Text { is_right(state, host_id) }
}

// The host's history is sound, and each period's total is the throttled time that it has in that
// period. No total is saved under any other day, where it could bring a second mail.
pub spec fn is_right(state: State, host_id: Str) -> Bool {
  opaque
  host = state.hosts.row(host_id) else return true
  model = state.models.row((host.manager, host.model_id)) else return false
  is_sound(state.pieces, host_id, model.states, host.max_gap_seconds) and every day: Date {
    if host.period.begins_on(day) {
      saved_micros(state, host_id, day)
        == total_micros(state.pieces, host_id, model.states, host.period.span(day))
    } else {
      state.periods.row((host_id, day)) is none
    }
  }
}

pub proof fn a_new_server_is_right() { claim all_are_right(State {}) }

pub spec fn is_sound(pieces: Pieces, host_id: Str, states: Table, max_gap: MaxGap?) -> Bool {
  is_laid_out(pieces, host_id) and is_joined_up(pieces, host_id, states, max_gap)
}

pub spec fn saved_micros(state: State, host_id: Str, first_day: Date) -> Int {
  period = state.periods.row((host_id, first_day)) else return 0
  period.throttled.micros()
}

// Each piece is saved under the time of its first sample, and no time is in two of them.
pub spec fn is_laid_out(pieces: Pieces, host_id: Str) -> Bool {
  (every start: Moment {
    if pieces.row((host_id, start)) is some(piece) {
      piece.span().start == start and is_well_formed(piece)
    }
  })
    and every earlier: Moment {
      every later: Moment {
        if earlier < later
            and pieces.row((host_id, earlier)) is some(piece)
            and pieces.row((host_id, later)) is not none {
          piece.span().end <= later
        }
      }
    }
}

// Whether none of a host's pieces has any of this time.
pub spec fn is_free(pieces: Pieces, host_id: Str, from: Moment, to: Moment) -> Bool {
  every start: Moment {
    if pieces.row((host_id, start)) is some(piece) { piece.span().end <= from or to <= start }
  }
}

// Whether this moment is in none of a host's pieces, and at neither end of one.
pub spec fn is_free_moment(pieces: Pieces, host_id: Str, moment: Moment) -> Bool {
  every start: Moment {
    if pieces.row((host_id, start)) is some(piece) { piece.span().end < moment or moment < start }
  }
}

pub spec fn is_well_formed(piece: Piece) -> Bool {
  is_rising(piece.samples) and piece.start.sample.time <= piece.span().start
}

// The first piece begins with the host running normally, and each other one carries on from the
// one before it. So replaying them one by one is replaying the whole history.
pub spec fn is_joined_up(pieces: Pieces, host_id: Str, states: Table, max_gap: MaxGap?) -> Bool {
  begins_normally(pieces, host_id) and every earlier: Moment {
    every later: Moment { is_joined(pieces, host_id, states, max_gap, earlier, later) }
  }
}

pub spec fn begins_normally(pieces: Pieces, host_id: Str) -> Bool {
  every start: Moment {
    if pieces.row((host_id, start)) is some(first) and has_none_before(pieces, host_id, start) {
      first.start.level == 0 and first.start.sample.time == start
    }
  }
}

// If these two are neighbors, the state carries over, and a short enough gap counts.
pub spec fn is_joined(
  pieces: Pieces,
  host_id: Str,
  states: Table,
  max_gap: MaxGap?,
  earlier: Moment,
  later: Moment,
) -> Bool {
  previous = pieces.row((host_id, earlier)) else return true
  next = pieces.row((host_id, later)) else return true
  if earlier >= later or not has_none_between(pieces, host_id, earlier, later) { return true }

  end = previous.span().end
  is_short = (later - end).micros() <= (max_gap else 300) * 1_000_000
  next.start.level == level_after(states, previous.start.level, previous.samples)
    and next.start.sample.time == if is_short { end } else { later }
}

pub spec fn has_none_before(pieces: Pieces, host_id: Str, end: Moment) -> Bool {
  every start: Moment { start >= end or pieces.row((host_id, start)) is none }
}

pub spec fn has_none_between(pieces: Pieces, host_id: Str, earlier: Moment, later: Moment) -> Bool {
  every start: Moment {
    start <= earlier or start >= later or pieces.row((host_id, start)) is none
  }
}

// Whether the host's pieces still have the samples that they had, and the other hosts' are as
// they were.
pub spec fn keeps_samples(before: Pieces, after: Pieces, host_id: Str) -> Bool {
  every key: (Text, Moment) {
    identical(after.row(key), before.row(key))
      or (key.0 == host_id
        and after.row(key) is some(now)
        and (before.row(key) is not some(was)
          or identical(now.samples, was.samples)
          or grew_from_lone(was, now)))
  }
}

pub spec fn grew_from_lone(was: Piece, now: Piece) -> Bool {
  was.samples.size == 1 and now.samples[0] == was.samples[0]
}

// Whether the interval that ends at this sample of a log counts, and overlaps no piece.
pub spec fn is_new_interval(
  pieces: Pieces,
  host_id: Str,
  max_gap: MaxGap?,
  samples: [Sample],
  end: Int,
) -> Bool {
  not is_silence(max_gap, samples[end - 1], samples[end])
    and is_free(pieces, host_id, samples[end - 1].time, samples[end].time)
}

pub spec fn is_new_lone(
  pieces: Pieces,
  host_id: Str,
  max_gap: MaxGap?,
  samples: [Sample],
  at: Int,
) -> Bool {
  stands_alone(max_gap, samples, at) and is_free_moment(pieces, host_id, samples[at].time)
}

pub spec fn has_anything_new(
  pieces: Pieces,
  host_id: Str,
  max_gap: MaxGap?,
  samples: [Sample],
) -> Bool {
  (any end in 1..samples.size { is_new_interval(pieces, host_id, max_gap, samples, end) })
    or any at in 0..samples.size { is_new_lone(pieces, host_id, max_gap, samples, at) }
}

// Whether each of the log's new intervals is now inside a piece, and each new lone sample is one.
pub spec fn keeps_all_new(
  before: Pieces,
  after: Pieces,
  host_id: Str,
  max_gap: MaxGap?,
  samples: [Sample],
) -> Bool {
  (every end in 1..samples.size {
    if is_new_interval(before, host_id, max_gap, samples, end) {
      any first in 0..end {
        after.row((host_id, samples[first].time)) is some(kept)
          and samples[end].time <= kept.span().end
      }
    }
  })
    and every at in 0..samples.size {
      if is_new_lone(before, host_id, max_gap, samples, at) {
        after.row((host_id, samples[at].time)) is not none
      }
    }
}

// Whether each piece that's new, or has grown, stands for a run of the log's samples.
pub spec fn adds_only_parts_of(
  before: Pieces,
  after: Pieces,
  host_id: Str,
  states: Table,
  max_gap: MaxGap?,
  samples: [Sample],
) -> Bool {
  every start: Moment {
    if after.row((host_id, start)) is some(added)
        and not (before.row((host_id, start)) is some(was)
          and identical(was.samples, added.samples)) {
      is_part_of(states, max_gap, added.samples, samples)
    }
  }
}

pub spec fn is_part_of(states: Table, max_gap: MaxGap?, part: [Sample], samples: [Sample]) -> Bool {
  any last in 0..samples.size {
    any first in 0..=last {
      is_run(max_gap, samples, first, last) and stands_for(states, part, samples[first..=last])
    }
  }
}

// The time that all of a host's pieces spent throttled inside a window.
pub spec fn total_micros(pieces: Pieces, host_id: Str, states: Table, window: Span) -> Int {
  micros_from(pieces, host_id, states, window, -last_micro)
}

const last_micro = 1 << 59

// Adds up the pieces that begin at this microsecond or at any later one.
spec fn micros_from(pieces: Pieces, host_id: Str, states: Table, window: Span, micro: Int) -> Int {
  opaque

  decreases last_micro + 1 - micro

  if micro < -last_micro or micro > last_micro { return 0 }
  start = Moment.checked_from_micros(micro) else return 0
  micros_of(pieces.row((host_id, start)), states, window)
    + micros_from(pieces, host_id, states, window, micro + 1)
}

pub spec fn micros_of(row: Piece?, states: Table, window: Span) -> Int {
  piece = row else return 0
  throttled_micros(states, piece.start, piece.samples, window)
}

// The time that all of a host's pieces count inside a window, throttled or not.
spec fn observed_micros(pieces: Pieces, host_id: Str, window: Span) -> Int {
  observed_from(pieces, host_id, window, -last_micro)
}

spec fn observed_from(pieces: Pieces, host_id: Str, window: Span, micro: Int) -> Int {
  opaque

  decreases last_micro + 1 - micro

  if micro < -last_micro or micro > last_micro { return 0 }
  start = Moment.checked_from_micros(micro) else return 0
  later = observed_from(pieces, host_id, window, micro + 1)
  piece = pieces.row((host_id, start)) else return later
  replay.overlap(piece.observed().start, piece.observed().end, window) + later
}

// However logs overlap or repeat, a host is never charged for more time than was observed, nor
// observed for more than there was.
pub proof fn total_fits_its_window(
  pieces: Pieces,
  host_id: Str,
  states: Table,
  max_gap: MaxGap?,
  window: Span,
) {
  require is_sound(pieces, host_id, states, max_gap), window.start <= window.end
  claim 0
    <= total_micros(pieces, host_id, states, window)
    <= observed_micros(pieces, host_id, window)
    <= window.end.micros() - window.start.micros()

  sum_fits(pieces, host_id, states, max_gap, window, -last_micro, -last_micro)
}
