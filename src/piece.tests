import ./fixtures { Reading, minutes, samples, three_states, worst_stretches }
import ./replay { time_within }

// Makes a sample for each minute from 0 through `last`.
fn steady(last: Int) -> List<Sample> { samples(List.filled_by(last + 1, n => (n, 95))) }

expect new_parts(steady(9), [], none) == [(0, 9)]
expect new_parts(steady(9), [minutes(0, 9)], none) == []
expect new_parts(steady(9), [minutes(-5, 0), minutes(9, 12)], none) == [(0, 9)]

expect new_parts(steady(9), [minutes(-5, 2), minutes(4, 5), minutes(5, 6)], none)
  == [(2, 4), (6, 9)]

expect new_parts(samples([(0, 95), (4, 95), (8, 95)]), [minutes(1, 2)], none) == [(1, 2)]
expect new_parts(steady(5_000), [], none) == [(0, 4_096), (4_096, 5_000)]

fn with_silences() -> List<Sample> { samples([(0, 95), (2, 95), (3, 95), (9, 95), (11, 95)]) }

expect new_parts(with_silences(), [], 60) == [(0, 0), (1, 2), (3, 3), (4, 4)]
expect new_parts(with_silences(), [minutes(-1, 0), minutes(8, 10), minutes(11, 11)], 60) == [(1, 2)]
expect new_parts(steady(9), [minutes(4, 4)], 60) == [(0, 4), (4, 9)]

test "a steady log keeps only a few samples" {
  expect Piece(three_states(), steady(1_000)).samples.size == 3
}

test "a piece begins at the sample before it only if that's within the gap, or five minutes" {
  (max_gap, near_minute): (MaxGap?, Int) = each((none, 5), (60, 9), (86_400, -1430))
  piece = Piece(three_states(), samples([(10, 85), (11, 85)]))
  (near, far) = (samples([(near_minute, 95)])[0], samples([(near_minute - 1, 95)])[0])
  expect piece.start_after(Position { sample: near, level: 2 }, max_gap)
    == Position { sample: near, level: 2 }
  expect piece.start_after(Position { sample: far, level: 2 }, max_gap)
    == Position { sample: piece.samples[0], level: 2 }
}

type SomeLevel = Int where 0 <= it <= 3

test "thinning changes no total, stretch or final state" (
  readings: List<Reading>,
  level: SomeLevel,
) {
  // Five samples come before midnight.
  log = samples(List.filled_by(readings.size, i => (i - 5, Int(readings[i]))))
  start = Position { sample: samples([(-6, 50)])[0], level }
  whole = replay.replay(three_states(), start, log)
  thin = replay.replay(three_states(), start, thinned(three_states(), log))
  expect thin.end == whole.end
  for day in [minutes(-1440, 0), minutes(0, 1440)] {
    expect time_within(thin.stretches, day) == time_within(whole.stretches, day)
    expect worst_stretches(thin.stretches, day) == worst_stretches(whole.stretches, day)
  }
}
