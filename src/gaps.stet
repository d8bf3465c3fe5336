// Which of the time between a host's samples counts.
import ./replay { Sample }

// In seconds. A host may have none, and then it matters where its logs were cut.
pub type MaxGap = Int where 1 <= it <= 86_400

// A gap between logs that's this short is a sample interval. In a longer one, the host may have
// been off.
pub fn longest_between_logs(max_gap: MaxGap?) -> Duration {
  Duration.from_seconds(max_gap else return 5m)
}

// Whether the time between two neighbors in one log is too long to count.
pub fn is_silence(max_gap: MaxGap?, from: Sample, to: Sample) -> Bool {
  claim result
    == (max_gap is some(seconds) and to.time.micros() - from.time.micros() > seconds * 1_000_000)

  to.time - from.time > Duration.from_seconds(max_gap else return false)
}

// Whether a log's sample has no neighbor there that's near enough to count the time to.
pub fn is_lone(max_gap: MaxGap?, samples: [Sample], at: Size) -> Bool {
  (at == 0 or is_silence(max_gap, samples[at - 1], samples[at]))
    and (at == samples.size - 1 or is_silence(max_gap, samples[at], samples[at + 1]))
}
