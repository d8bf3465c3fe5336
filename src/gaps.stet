// Which of the time between a host's samples counts.
import ./replay { Sample }

// In seconds. A host may have none, and then it matters where its logs were cut.
pub type MaxGap = Int where 1 <= it <= 86_400

// A gap between logs that's this short is a sample interval. In a longer one, the host may have
// been off.
pub fn longest_between_logs(max_gap: MaxGap?) -> Duration {
  Duration.from_seconds(max_gap else return 5m)
}

// Whether the time between two neighbors in one log is too long to count.
pub fn is_silence(max_gap: MaxGap?, from: Sample, to: Sample) -> Bool {
  claim result
    == (max_gap is some(seconds) and to.time.micros() - from.time.micros() > seconds * 1_000_000)

  to.time - from.time > Duration.from_seconds(max_gap else return false)
}

// Whether a log's sample has no neighbor there that's near enough to count the time to.
pub fn is_lone(max_gap: MaxGap?, samples: [Sample], at: Size) -> Bool {
  claim result == stands_alone(max_gap, samples, at)

  (at == 0 or is_silence(max_gap, samples[at - 1], samples[at]))
    and (at == samples.size - 1 or is_silence(max_gap, samples[at], samples[at + 1]))
}

pub spec fn stands_alone(max_gap: MaxGap?, samples: [Sample], at: Int) -> Bool {
  (at <= 0 or is_silence(max_gap, samples[at - 1], samples[at]))
    and (at + 1 >= samples.size or is_silence(max_gap, samples[at], samples[at + 1]))
}

// Whether these of a log's samples have no silence between them, or are just one that's lone.
pub spec fn is_run(max_gap: MaxGap?, samples: [Sample], first: Int, last: Int) -> Bool {
  if first == last { return stands_alone(max_gap, samples, first) }
  every end in first + 1..=last { not is_silence(max_gap, samples[end - 1], samples[end]) }
}
