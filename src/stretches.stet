// Finds a period's worst stretches, by replaying that part of its host's history.
import time { Date }
import ./gaps
import ./replay { Position, Span, Stretch }
import ./state { Host, State }
import ./timeline { pieces_near, stored }

pub fn worst_stretches(state: State, host_id: Str, host: Host, first_day: Date) -> List<Stretch> {
  states = state.table_of(host)
  window = host.period.span(first_day)

  // A piece's replay may begin shortly before its first sample.
  lead = gaps.longest_between_logs(host.max_gap_seconds)
  reach = Span { start: window.start, end: window.end + lead }
  var ranking = replay.Ranking { window }, previous_end: Position? = none
  for key in pieces_near(state.pieces, host_id, reach) {
    next = stored(state.pieces, key)
    if previous_end is some(end) and end.sample.time < next.observed().start {
      ranking.add_last_reading(states, end)
    }

    replayed = next.replay(states)
    ranking.add(replayed.stretches)
    previous_end = replayed.end
  }

  // Any later piece is too far off for the time up to it to count inside the window.
  if previous_end is some(end) { ranking.add_last_reading(states, end) }
  ranking.worst()
}
