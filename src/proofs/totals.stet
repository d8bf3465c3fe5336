// Lemmas for the proof that an upload keeps a host's history and totals right.
part of totals

// Whether all that has changed in this tally since it `was` is what has changed in the pieces.
spec fn Tally.follows(self, was: Tally, before: Pieces, after: Pieces, host_id: Str) -> Bool {
  every day: Date {
    if @kind.begins_on(day) {
      (@changes.get(day) else 0) - (was.changes.get(day) else 0)
        == total_micros(after, host_id, @states, @kind.span(day))
          - total_micros(before, host_id, @states, @kind.span(day))
    }
  }
}

// Whether the only changes are new pieces of this host, which begin in `span` with nothing before
// them. One may take the place of the lone sample that it begins with.
spec fn only_adds(before: Pieces, after: Pieces, host_id: Str, span: Span) -> Bool {
  every key: (Text, Moment) {
    identical(after.row(key), before.row(key))
      or (key.0 == host_id
        and span.start <= key.1 <= span.end
        and after.row(key) is some(added)
        and (before.row(key) is not some(was) or grew_from_lone(was, added))
        and added.start.level == 0
        and added.start.sample.time == key.1)
  }
}

spec fn only_moves_starts(before: Pieces, after: Pieces, host_id: Str) -> Bool {
  every key: (Text, Moment) {
    identical(after.row(key), before.row(key))
      or (key.0 == host_id
        and before.row(key) is some(was)
        and after.row(key) is some(now)
        and identical(now.samples, was.samples))
  }
}

spec fn is_joined_outside(
  pieces: Pieces,
  host_id: Str,
  states: Table,
  max_gap: MaxGap?,
  span: Span,
) -> Bool {
  begins_normally(pieces, host_id) and every earlier: Moment {
    every later: Moment {
      if later < span.start or earlier > span.end {
        is_joined(pieces, host_id, states, max_gap, earlier, later)
      }
    }
  }
}

spec fn is_joined_through(
  pieces: Pieces,
  host_id: Str,
  states: Table,
  max_gap: MaxGap?,
  last: Moment,
) -> Bool {
  begins_normally(pieces, host_id) and every earlier: Moment {
    every later: Moment {
      later > last or is_joined(pieces, host_id, states, max_gap, earlier, later)
    }
  }
}

proof fn joins_one_more(
  before: Pieces,
  after: Pieces,
  host_id: Str,
  states: Table,
  max_gap: MaxGap?,
  last: Moment,
  next: Moment,
) {
  require is_joined_through(before, host_id, states, max_gap, last)
  require last < next, history.has_none_between(before, host_id, last, next)
  require before.row((host_id, last)) is not none, after.row((host_id, next)) is not none
  require every start: Moment {
    start == next or identical(after.row((host_id, start)), before.row((host_id, start)))
  }

  require is_joined(after, host_id, states, max_gap, last, next)
  claim is_joined_through(after, host_id, states, max_gap, next)
}

proof fn stays_joined_outside(
  before: Pieces,
  after: Pieces,
  host_id: Str,
  states: Table,
  max_gap: MaxGap?,
  span: Span,
) {
  require is_joined_up(before, host_id, states, max_gap), only_adds(before, after, host_id, span)
  claim is_joined_outside(after, host_id, states, max_gap, span)
}
