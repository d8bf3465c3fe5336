// The limits on what one host or one manager may keep.
part of state

pub const max_history_size = 3_000_000

// The library sends a client only a literal, so the `expect` keeps this one in step with the limit.
pub const history_full_message: Literal =
  "this log would take the host's history_size over the limit of 3,000,000"

expect history_full_message.ends_with(" {max_history_size.with_commas()}")

const max_models = 1_000
const max_hosts = 10_000

// A history that's older than the limit may be over it, and then keeps all that it has.
fn history_stays_within_limit(before: State, after: State, changed: ChangedPieces, edit tx: Tx) {
  holds =
    changed.all((id, _) => after.history_size(id) <= max(max_history_size, before.history_size(id)))
  tx.guard_rule("no history grows to over its limit", holds)
}

fn models_stay_within_limit(after: State, edit tx: Tx) {
  holds = after.models.count_under(tx.user_id) <= max_models
  tx.guard_rule("a manager has at most 1,000 models", holds, message: "You have too many models.")
}

fn hosts_stay_within_limit(after: State, edit tx: Tx) {
  holds = after.hosts.count_by(it => it.manager, tx.user_id) <= max_hosts
  tx.guard_rule("a manager has at most 10,000 hosts", holds, message: "You have too many hosts.")
}
