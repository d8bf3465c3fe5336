// A host's history is a row of pieces that never overlap. Each is a part of one log with no
// silence in it, and is kept so that it can be replayed again, since a log that arrives late may
// change the state it begins in.
part proofs/piece

import ./gaps { MaxGap, is_lone, is_run, is_silence, stands_alone }
import ./replay {
  Position, Replay, Sample, Span, is_rising, level_after, overlap, throttled_micros,
}
import ./throttle { Celsius, Level, Table, next_level }

// Only a lone sample is in a piece by itself.
pub type KeptSamples = List<Sample> where it.size >= 1

// `start` is where the replay begins, which is at the first sample or shortly before it.
pub data Piece { start: Position, samples: KeptSamples }

// Makes a piece that has nothing before it.
pub fn Piece.new(states: Table, samples: [Sample]) -> Piece {
  Piece { start: Position { sample: samples[0], level: 0 }, samples: thinned(states, samples) }
}

// The time that its own samples cover.
pub fn Piece.span(self) -> Span {
  Span { start: @samples[0].time, end: @samples[@samples.size - 1].time }
}

// The time that counts because of it, which includes a short gap before its first sample.
pub fn Piece.observed(self) -> Span { Span { start: @start.sample.time, end: @span().end } }

// Whether it has all the samples of the piece that was under its key. A lone sample's may grow.
pub fn Piece.keeps(self, earlier: Piece) -> Bool {
  @samples == earlier.samples or (earlier.samples.size == 1 and @samples[0] == earlier.samples[0])
}

// Its share of the size of its host's history.
pub fn Piece.size(self) -> Size { @samples.size + 10 }

pub fn Piece.replay(self, states: Table) -> Replay { replay.replay(states, @start, @samples) }

// Returns where its replay should begin, given where the piece before it ended.
pub fn Piece.start_after(self, previous_end: Position, max_gap: MaxGap?) -> Position {
  first = @samples[0]
  if first.time - previous_end.sample.time <= gaps.longest_between_logs(max_gap) {
    return previous_end
  }

  Position { sample: first, level: previous_end.level }
}

// This keeps a piece quick to replay.
const max_intervals = 4_096

// Returns the parts of a log that count and are new, as the indexes of their first and last
// samples. Those are the same for a lone sample. `covered` is in order of time.
pub fn new_parts(samples: [Sample], covered: [Span], max_gap: MaxGap?) -> List<(Size, Size)> {
  claim every (first, last) in result {
    first <= last < samples.size and is_run(max_gap, samples, first, last)
  }

  claim every j in 0..result.size {
    every i in 0..j { result[i].1 <= result[j].0 and result[i].0 < result[j].0 }
  }

  // An interval is in a part exactly if it's no silence, and overlaps nothing that's covered.
  claim if is_rising(samples) and is_in_order(covered) {
    every end in 1..samples.size {
      is_in_a_part(result, end)
        == (not is_silence(max_gap, samples[end - 1], samples[end])
          and is_new(samples[end - 1], samples[end], covered))
    }
  }

  // A sample is a part by itself exactly if it's lone, and nothing that's covered has its moment.
  claim if is_rising(samples) and is_in_order(covered) {
    every at in 0..samples.size {
      result.has((at, at))
        == (stands_alone(max_gap, samples, at) and is_new_moment(samples[at], covered))
    }
  }

  // No part runs through a lone sample that was kept.
  claim if is_rising(samples) and is_in_order(covered) {
    every (first, last) in result { is_new(samples[first], samples[last], covered) }
  }

  var parts = List<(Size, Size)>(), next_covered = 0
  for at, sample in samples {
    // The spans that it has passed are over by the sample before this one.
    invariant 0 <= next_covered <= covered.size
    invariant if is_rising(samples) {
      every i in 0..next_covered { at > 0 and covered[i].end <= samples[at - 1].time }
    }

    // The parts are right for the samples so far, and for the interval after the last of those.
    invariant every (first, last) in parts { first < at and first <= last <= at }
    invariant if is_rising(samples) and is_in_order(covered) {
      every end in 1..min(at + 1, samples.size) {
        is_in_a_part(parts, end)
          == (not is_silence(max_gap, samples[end - 1], samples[end])
            and is_new(samples[end - 1], samples[end], covered))
      }
    }

    // In the middle of a part, only a lone sample's span can end here. The part is cut there.
    var touches_earlier = false
    while covered.get(next_covered) is some(span) and span.end <= sample.time {
      invariant if is_rising(samples) {
        (every i in 0..next_covered { covered[i].end <= sample.time })
          and touches_earlier == any i in 0..next_covered { covered[i].end == sample.time }
      }

      if span.end == sample.time { touches_earlier = true }
      next_covered += 1
    }

    ahead = covered.get(next_covered)
    if is_lone(max_gap, samples, at) {
      is_covered = touches_earlier or (ahead is some(span) and span.start <= sample.time)
      if not is_covered { parts.push((at, at)) }
      continue
    }

    next = samples.get(at + 1) else continue
    if is_silence(max_gap, sample, next) { continue }
    if ahead is some(span) and span.start < next.time { continue }
    if edit parts.last() is some(part)
        and part.1 == at
        and at - part.0 < max_intervals
        and not touches_earlier {
      part.1 = at + 1
    } else {
      parts.push((at, at + 1))
    }
  }

  parts
}

// Returns a log with the lone samples that it meets. Each takes the place of the log's reading for
// that moment, or splits an interval that would be kept. `covered` has the other pieces' spans.
pub fn with_lone_samples(
  samples: [Sample],
  lone: [Sample],
  covered: [Span],
  max_gap: MaxGap?,
) -> List<Sample> {
  require replay.is_in_time_order(lone)
  claim result.size >= samples.size
  claim if is_rising(samples) { is_rising(result) }
  claim if lone.is_empty() { identical(result, samples) }

  // It makes no sample up, and loses only those that give way to a lone one.
  claim every sample in result { samples.has(sample) or lone.has(sample) }
  claim every sample in samples {
    result.has(sample)
      or any earlier in lone { earlier.time == sample.time and result.has(earlier) }
  }

  claim if is_rising(samples) { lets_stand(lone, result) }

  var merged = List<Sample>(), next_lone = 0
  for at, sample in samples {
    invariant if is_rising(samples) {
      is_rising(merged)
        and (every kept in merged { at > 0 and kept.time <= samples[at - 1].time })
        and (at == 0 or next_lone == lone.size or lone[next_lone].time > samples[at - 1].time)
        and (every i in 0..next_lone { at > 0 and lone[i].time <= samples[at - 1].time })
        and lets_stand(lone, merged)
    }

    while lone.get(next_lone) is some(earlier) and earlier.time < sample.time {
      invariant if is_rising(samples) {
        lets_stand(lone, merged) and every i in 0..next_lone { lone[i].time < sample.time }
      }

      invariant if is_rising(samples) {
        is_rising(merged) and every kept in merged {
          kept.time < sample.time and (next_lone == lone.size or kept.time < lone[next_lone].time)
        }
      }

      if at > 0 and would_keep(samples[at - 1], sample, covered, max_gap) { merged.push(earlier) }
      next_lone += 1
    }

    if lone.get(next_lone) is some(same) and same.time == sample.time {
      merged.push(same)
      next_lone += 1
    } else {
      merged.push(sample)
    }
  }

  merged
}

// Whether a log has no other reading for the moment of any of these lone samples.
spec fn lets_stand(lone: [Sample], samples: [Sample]) -> Bool {
  every sample in samples {
    every earlier in lone { earlier.time != sample.time or identical(earlier, sample) }
  }
}

fn would_keep(from: Sample, to: Sample, covered: [Span], max_gap: MaxGap?) -> Bool {
  ahead = covered.get(covered.partition_point(span => span.end <= from.time))
  not is_silence(max_gap, from, to) and not (ahead is some(span) and span.start < to.time)
}

pub spec fn is_in_order(spans: [Span]) -> Bool {
  every j in 0..spans.size {
    spans[j].start <= spans[j].end and every i in 0..j { spans[i].start <= spans[j].start }
  }
}

// Whether one of the parts has the interval that ends at this sample.
pub spec fn is_in_a_part(parts: [(Size, Size)], end: Int) -> Bool {
  any part in parts { part.0 < end <= part.1 }
}

pub spec fn is_new(from: Sample, to: Sample, covered: [Span]) -> Bool {
  every span in covered { span.end <= from.time or to.time <= span.start }
}

pub spec fn is_new_moment(sample: Sample, covered: [Span]) -> Bool {
  every span in covered { span.end < sample.time or sample.time < span.start }
}

// Drops the samples that make no difference to a replay, whatever state it begins in. That leaves
// each one that could change the state, those at either end of a day, and the hottest between each
// two of those, so that a stretch's peak is right in any period.
fn thinned(states: Table, samples: [Sample]) -> List<Sample> {
  claim if is_rising(samples) and samples.size > 0 { stands_for(states, result, samples) }

  var kept = List<Sample>(), ends_in_peak = false
  var possible_levels: List<Level> = List.filled_by(states.size + 1, level => Level(level))
  for i, sample in samples {
    invariant if ends_in_peak { kept.size >= 2 and i < samples.size }
    invariant if i > 0 { identical(kept[0], samples[0]) }
    invariant if i > 0 and not ends_in_peak { identical(kept[kept.size - 1], samples[i - 1]) }
    invariant every level in 0..=states.size {
      possible_levels.has(level_after(states, level, samples[..i]))
    }

    invariant if is_rising(samples) and i > 0 { is_shortcut(states, kept, samples[..i]) }
    invariant if is_rising(samples) and ends_in_peak {
      is_shortcut(states, kept[..kept.size - 1], samples[..i])
    }

    may_change = advance(states, edit possible_levels, sample.celsius)
    is_needed = may_change
      or not (is_same_day(samples.get(i - 1), sample) and is_same_day(samples.get(i + 1), sample))

    // The sample is kept, is dropped, or takes the place of the last peak.
    proof if is_rising(samples) {
      if i > 0 { keep_sample(states, kept, samples[..i], sample) }
      if not is_needed {
        drop_sample(states, kept, samples[..i], sample)
        if ends_in_peak {
          keep_sample(states, kept[..kept.size - 1], samples[..i], sample)
        }
      }
    }

    if is_needed or not ends_in_peak {
      kept.push(sample)
    } else if sample.celsius > kept[kept.size - 1].celsius {
      kept[kept.size - 1] = sample
    }

    ends_in_peak = not is_needed
  }

  kept
}

// Moves each of these levels on by one sample, and returns whether any of them changed.
fn advance(states: Table, edit levels: List<Level>, celsius: Celsius) -> Bool {
  claim every level in old levels { levels.has(next_level(states, level, celsius)) }
  claim every level in old levels { result or next_level(states, level, celsius) == level }

  var has_changed = false
  for edit level in levels {
    next = next_level(states, level, celsius)
    if next != level { has_changed = true }
    level = next
  }

  levels.dedup()
  has_changed
}

// Whether `kept` runs from the same first sample to the same last one as `all`, and replaying it
// gives the same final state and the same throttled time in every window, from any start.
pub spec fn stands_for(states: Table, kept: [Sample], all: [Sample]) -> Bool {
  kept.size > 0
    and all.size > 0
    and is_rising(kept)
    and identical(kept[0], all[0])
    and identical(kept[kept.size - 1], all[all.size - 1])
    and every start: Position {
      if start.level <= states.size {
        level_after(states, start.level, kept) == level_after(states, start.level, all)
          and every window: Span {
            throttled_micros(states, start, kept, window)
              == throttled_micros(states, start, all, window)
          }
      }
    }
}

fn is_same_day(neighbor: Sample?, sample: Sample) -> Bool {
  neighbor is some(other) and other.time.round_down(24h) == sample.time.round_down(24h)
}
