// Which of the time between a host's samples counts.

// In seconds. A host may have none, and then it matters where its logs were cut.
pub type MaxGap = Int where 1 <= it <= 86_400

// A gap between logs that's this short is a sample interval. In a longer one, the host may have
// been off.
pub fn longest_between_logs(max_gap: MaxGap?) -> Duration {
  Duration.from_seconds(max_gap else return 5m)
}
