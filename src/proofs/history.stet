// Lemmas about the sum over a host's pieces, and the changes that leave it right.
part of history

// Changing one piece changes a total by as much as that piece's own time.
pub proof fn total_after_edit(
  before: Pieces,
  after: Pieces,
  host_id: Str,
  states: Table,
  edited: Moment,
) {
  require every start: Moment {
    start == edited or identical(after.row((host_id, start)), before.row((host_id, start)))
  }

  claim every window: Span {
    total_micros(after, host_id, states, window) - total_micros(before, host_id, states, window)
      == micros_of(after.row((host_id, edited)), states, window)
        - micros_of(before.row((host_id, edited)), states, window)
  } by {
    sum_after_edit(before, after, host_id, states, edited, window, -last_micro)
  }
}

proof fn sum_after_edit(
  before: Pieces,
  after: Pieces,
  host_id: Str,
  states: Table,
  edited: Moment,
  window: Span,
  micro: Int,
) {
  require every start: Moment {
    start == edited or identical(after.row((host_id, start)), before.row((host_id, start)))
  }

  require micro >= -last_micro
  decreases last_micro + 1 - micro
  claim micros_from(after, host_id, states, window, micro)
      - micros_from(before, host_id, states, window, micro)
    == if edited.micros() < micro {
      0
    } else {
      micros_of(after.row((host_id, edited)), states, window)
        - micros_of(before.row((host_id, edited)), states, window)
    }

  if micro <= last_micro {
    sum_after_edit(before, after, host_id, states, edited, window, micro + 1)
  }
}

// Whether nothing has changed that this host's totals depend on, or the totals themselves.
pub spec fn is_untouched(before: State, after: State, host_id: Str) -> Bool {
  was = before.hosts.row(host_id) else return false
  host = after.hosts.row(host_id) else return false
  model_key = (host.manager, host.model_id)
  (was.manager, was.model_id) == model_key
    and was.period == host.period
    and was.max_gap_seconds == host.max_gap_seconds
    and (before.models.row(model_key) is none
      or identical(after.models.row(model_key), before.models.row(model_key)))
    and (every start: Moment {
      identical(after.pieces.row((host_id, start)), before.pieces.row((host_id, start)))
    })
    and every day: Date {
      after.periods.row((host_id, day))?.throttled == before.periods.row((host_id, day))?.throttled
    }
}

pub spec fn is_new(state: State, host_id: Str) -> Bool {
  state.hosts.row(host_id) is some(host)
    and state.models.row((host.manager, host.model_id)) is not none
    and (every start: Moment { state.pieces.row((host_id, start)) is none })
    and every day: Date { state.periods.row((host_id, day)) is none }
}

// So a change has something to prove only about a host whose history it edits.
pub proof fn others_stay_right(before: State, after: State) {
  claim every host_id: Text {
    if after.hosts.row(host_id) is none
        or is_new(after, host_id)
        or (is_right(before, host_id) and is_untouched(before, after, host_id)) {
      is_right(after, host_id)
    }
  } by {
    if is_right(before, host_id) and is_untouched(before, after, host_id) {
      untouched_is_right(before, after, host_id)
    }
  }
}

proof fn untouched_is_right(before: State, after: State, host_id: Str) {
  require is_right(before, host_id), is_untouched(before, after, host_id)
  claim is_right(after, host_id)

  if after.hosts.row(host_id) is some(host)
      and after.models.row((host.manager, host.model_id)) is some(model) {
    total_after_edit(before.pieces, after.pieces, host_id, model.states, Moment.epoch())
  }
}

// If the next piece's replay begins at `since` or later, the rest fit in what's left of the
// window.
proof fn sum_fits(
  pieces: Pieces,
  host_id: Str,
  states: Table,
  max_gap: MaxGap?,
  window: Span,
  micro: Int,
  since: Int,
) {
  require is_sound(pieces, host_id, states, max_gap), micro >= -last_micro
  require every start: Moment {
    if start.micros() >= micro
        and pieces.row((host_id, start)) is some(next)
        and every earlier: Moment {
          earlier.micros() < micro or earlier >= start or pieces.row((host_id, earlier)) is none
        } {
      next.start.sample.time.micros() >= since
    }
  }

  decreases last_micro + 1 - micro
  claim 0
    <= micros_from(pieces, host_id, states, window, micro)
    <= observed_from(pieces, host_id, window, micro)
    <= max(0, window.end.micros() - max(since, window.start.micros()))

  if micro <= last_micro and Moment.checked_from_micros(micro) is some(start) {
    if pieces.row((host_id, start)) is some(piece) {
      replay_fits(states, piece.start, piece.samples, window)
      sum_fits(pieces, host_id, states, max_gap, window, micro + 1, piece.span().end.micros())
    } else {
      sum_fits(pieces, host_id, states, max_gap, window, micro + 1, since)
    }
  }
}

// A replay has no more time in a window than it has passed there.
pub proof fn replay_fits(states: Table, start: Position, samples: [Sample], window: Span) {
  require is_rising(samples), samples.size > 0, start.sample.time <= samples[0].time
  claim 0
    <= throttled_micros(states, start, samples, window)
    <= replay.overlap(start.sample.time, samples[samples.size - 1].time, window)

  if samples.size > 1 {
    replay_fits(states, start, samples[..samples.size - 1], window)
  }
}
