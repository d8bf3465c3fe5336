// Who may change a manager's rows. What only the mailer may do is with the alerts and the copies.
part of state

fn manager_changes_own_models(before: State, after: State, edit tx: Tx) {
  holds = after.models.all_changes(before.models, ((manager, _), _, _) => manager == tx.user_id)
  kept = tx.keeps_rule("a manager changes only their own models", holds)
  proved require kept
}

fn manager_changes_own_hosts(before: State, after: State, edit tx: Tx) {
  holds = after.hosts.all_old_rows(before.hosts, host => host.manager == tx.user_id)
    and after.hosts.all_new_values(before.hosts, host => host.manager, id => id == tx.user_id)
  kept = tx.keeps_rule("a manager changes only their own hosts", holds)
  proved require kept
}

fn manager_or_key_changes_history(
  before: State,
  after: State,
  changed: ChangedPieces,
  edit tx: Tx,
) {
  holds = after.logs.all_changes(before.logs, (key, _, _) => after.may_change_history(tx, key.0))
    and changed.all((id, _) => after.may_change_history(tx, id))
    and after.periods.all_changes(
      before.periods,
      (key, _, _) => after.may_change_history(tx, key.0),
    )
    and after.alerts.all_changes(
      before.alerts,
      (key, _, _) => tx.user_id == mailer_id or after.may_change_history(tx, key.0),
    )
  tx.guard_rule("only a host's manager and its own key change its history", holds)
}

// What's left of a removed host is nobody's, and a job deletes it.
fn State.may_change_history(self, tx: Tx, host_id: Str) -> Bool {
  is_manager = @hosts.read(host_id, host => host.manager == tx.user_id) else return true
  is_manager or api_keys.list(tx.members, :team(host_id)).any(key => tx.user_id == "key:{key.id}")
}
