// Lemmas about the sum over a host's segments.
part of history

// Changing one segment changes a total by as much as that segment's own time.
pub proof fn total_after_edit(
  before: Segments,
  after: Segments,
  host_id: Str,
  states: Table,
  edited: Moment,
) {
  require every start: Moment {
    start == edited or identical(after.row((host_id, start)), before.row((host_id, start)))
  }

  claim every window: Span {
    total_micros(after, host_id, states, window) - total_micros(before, host_id, states, window)
      == micros_of(after.row((host_id, edited)), states, window)
        - micros_of(before.row((host_id, edited)), states, window)
  } by {
    sum_after_edit(before, after, host_id, states, edited, window, -last_micro)
  }
}

proof fn sum_after_edit(
  before: Segments,
  after: Segments,
  host_id: Str,
  states: Table,
  edited: Moment,
  window: Span,
  micro: Int,
) {
  require every start: Moment {
    start == edited or identical(after.row((host_id, start)), before.row((host_id, start)))
  }

  require micro >= -last_micro
  decreases last_micro + 1 - micro
  claim micros_from(after, host_id, states, window, micro)
      - micros_from(before, host_id, states, window, micro)
    == if edited.micros() < micro {
      0
    } else {
      micros_of(after.row((host_id, edited)), states, window)
        - micros_of(before.row((host_id, edited)), states, window)
    }

  if micro <= last_micro {
    sum_after_edit(before, after, host_id, states, edited, window, micro + 1)
  }
}
