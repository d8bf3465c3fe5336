// A host's history is a row of segments that never overlap. Each is a part of one log, and is kept
// so that it can be replayed again, since a log that arrives late may change the state it begins
// in.
part proofs/segment

import ./gaps { MaxGap }
import ./log_file { Samples }
import ./replay {
  Position, Replay, Sample, Span, is_rising, level_after, overlap, throttled_micros,
}
import ./throttle { Celsius, Level, Table, next_level }

// `start` is where the replay begins, which is at the first sample or shortly before it.
pub data Segment { start: Position, samples: Samples }

// Makes a segment that has nothing before it.
pub fn Segment.new(states: Table, samples: [Sample]) -> Segment {
  Segment { start: Position { sample: samples[0], level: 0 }, samples: thinned(states, samples) }
}

// The time that its own samples cover.
pub fn Segment.span(self) -> Span {
  Span { start: @samples[0].time, end: @samples[@samples.size - 1].time }
}

// The time that counts because of it, which includes a short gap before its first sample.
pub fn Segment.observed(self) -> Span { Span { start: @start.sample.time, end: @span().end } }

// Its share of the size of its host's history, where users know it as a piece.
pub fn Segment.size(self) -> Size { @samples.size + 10 }

pub fn Segment.replay(self, states: Table) -> Replay { replay.replay(states, @start, @samples) }

// Returns where its replay should begin, given where the segment before it ended.
pub fn Segment.start_after(self, previous_end: Position, max_gap: MaxGap?) -> Position {
  first = @samples[0]
  if first.time - previous_end.sample.time <= gaps.longest_between_logs(max_gap) {
    return previous_end
  }

  Position { sample: first, level: previous_end.level }
}

// This keeps a segment quick to replay.
const max_intervals = 4_096

// Returns the parts of a log that cover only new time, as the indexes of their first and last
// samples. `covered` is in order of time.
pub fn new_parts(samples: [Sample], covered: [Span]) -> List<(Size, Size)> {
  claim every (first, last) in result { first < last < samples.size }
  claim every j in 0..result.size {
    every i in 0..j { result[i].1 <= result[j].0 }
  }

  // An interval is in a part exactly if it overlaps nothing that's covered.
  claim if is_rising(samples) and is_in_order(covered) {
    every end in 1..samples.size {
      is_in_a_part(result, end) == is_new(samples[end - 1], samples[end], covered)
    }
  }

  var parts = List<(Size, Size)>(), next_covered = 0
  for last in 1..samples.size {
    // The spans that it has passed are over before this interval begins.
    invariant 0 <= next_covered <= covered.size
    invariant if is_rising(samples) {
      every i in 0..next_covered { covered[i].end <= samples[last - 1].time }
    }

    first = last - 1
    while covered.get(next_covered) is some(span) and span.end <= samples[first].time {
      next_covered += 1
    }

    if covered.get(next_covered) is some(span) and span.start < samples[last].time { continue }
    if edit parts.last() is some(part) and part.1 == first and last - part.0 <= max_intervals {
      part.1 = last
    } else {
      parts.push((first, last))
    }
  }

  parts
}

pub spec fn is_in_order(spans: [Span]) -> Bool {
  every j in 0..spans.size {
    every i in 0..j { spans[i].start <= spans[j].start }
  }
}

// Whether one of the parts has the interval that ends at this sample.
pub spec fn is_in_a_part(parts: [(Size, Size)], end: Int) -> Bool {
  any part in parts { part.0 < end <= part.1 }
}

pub spec fn is_new(from: Sample, to: Sample, covered: [Span]) -> Bool {
  every span in covered { span.end <= from.time or to.time <= span.start }
}

// Drops the samples that make no difference to a replay, whatever state it begins in. That leaves
// each one that could change the state, those at either end of a day, and the hottest between each
// two of those, so that a stretch's peak is right in any period.
fn thinned(states: Table, samples: [Sample]) -> List<Sample> {
  claim if is_rising(samples) and samples.size > 0 { stands_for(states, result, samples) }

  var kept = List<Sample>(), ends_in_peak = false
  var possible_levels: List<Level> = List.filled_by(states.size + 1, level => Level(level))
  for i, sample in samples {
    invariant if ends_in_peak { kept.size >= 2 and i < samples.size }
    invariant if i > 0 { identical(kept[0], samples[0]) }
    invariant if i > 0 and not ends_in_peak { identical(kept[kept.size - 1], samples[i - 1]) }
    invariant every level in 0..=states.size {
      possible_levels.has(level_after(states, level, samples[..i]))
    }

    invariant if is_rising(samples) and i > 0 { is_shortcut(states, kept, samples[..i]) }
    invariant if is_rising(samples) and ends_in_peak {
      is_shortcut(states, kept[..kept.size - 1], samples[..i])
    }

    may_change = advance(states, edit possible_levels, sample.celsius)
    is_needed = may_change
      or not (is_same_day(samples.get(i - 1), sample) and is_same_day(samples.get(i + 1), sample))

    // The sample is kept, is dropped, or takes the place of the last peak.
    proof if is_rising(samples) {
      if i > 0 { keep_sample(states, kept, samples[..i], sample) }
      if not is_needed {
        drop_sample(states, kept, samples[..i], sample)
        if ends_in_peak {
          keep_sample(states, kept[..kept.size - 1], samples[..i], sample)
        }
      }
    }

    if is_needed or not ends_in_peak {
      kept.push(sample)
    } else if sample.celsius > kept[kept.size - 1].celsius {
      kept[kept.size - 1] = sample
    }

    ends_in_peak = not is_needed
  }

  kept
}

// Moves each of these levels on by one sample, and returns whether any of them changed.
fn advance(states: Table, edit levels: List<Level>, celsius: Celsius) -> Bool {
  claim every level in old levels { levels.has(next_level(states, level, celsius)) }
  claim every level in old levels { result or next_level(states, level, celsius) == level }

  var has_changed = false
  for edit level in levels {
    next = next_level(states, level, celsius)
    if next != level { has_changed = true }
    level = next
  }

  levels.dedup()
  has_changed
}

// Whether `kept` runs from the same first sample to the same last one as `all`, and replaying it
// gives the same final state and the same throttled time in every window, from any start.
pub spec fn stands_for(states: Table, kept: [Sample], all: [Sample]) -> Bool {
  kept.size > 0
    and all.size > 0
    and is_rising(kept)
    and identical(kept[0], all[0])
    and identical(kept[kept.size - 1], all[all.size - 1])
    and every start: Position {
      if start.level <= states.size {
        level_after(states, start.level, kept) == level_after(states, start.level, all)
          and every window: Span {
            throttled_micros(states, start, kept, window)
              == throttled_micros(states, start, all, window)
          }
      }
    }
}

fn is_same_day(neighbor: Sample?, sample: Sample) -> Bool {
  neighbor is some(other) and other.time.round_down(24h) == sample.time.round_down(24h)
}
