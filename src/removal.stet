// Removes hosts. A host goes at once, and its history follows in batches, since there may be too
// much of that for one change.
import server/api_keys
import server/http
import server/jobs
import server/members
import server/saved_state { Tx }
import ./state { State, database }

pub fn add_work(edit router: http.Router<Text>) {
  members.on_removed(edit router, database, remove_fleet)
  router.background(
    () => jobs.when_due(database, state => state.removed_hosts.times(it => it.due), purge)
  )
}

pub fn remove_host(edit state: State, edit tx: Tx, id: Str) {
  api_keys.revoke_team_keys(edit tx, id)
  state.hosts.remove(id)
  state.removed_hosts.put(id, tx.now)
}

// The library calls this as the manager who was removed.
fn remove_fleet(edit state: State, edit tx: Tx, _member_id: Str) {
  for id in state.hosts.all_with_key(it => it.manager, tx.user_id).keys() {
    invariant every other: Text {
      state.hosts.row(other) is none
        or identical(state.hosts.row(other), (old state).hosts.row(other))
    }

    remove_host(edit state, edit tx, id)
  }

  proof models_are_unused(state, tx.user_id)
  _ = state.models.remove_range(:under(tx.user_id))
}

proof fn models_are_unused(state: State, manager: Text) {
  require every id: Text { state.hosts.row(id)?.manager != manager }
  claim every model_id: Text {
    state.hosts.rows_with(it => it.model, (manager, model_id)).size() == 0
  } by {
    users = state.hosts.rows_with(it => it.model, (manager, model_id))
    if users.keys().first() is some(id) { prove users.has(id) }
  }
}

const batch = 500

fn purge(edit state: State, edit tx: Tx, id: Str) {
  if state.hosts.has(id) { panic("a removed host's id is never used again") }

  // A new table won't compile until it's listed here.
  State {
    models: _,
    hosts: _,
    logs: _,
    pieces: _,
    periods: _,
    alerts: _,
    copies: _,
    removed_hosts: _,
  } = state

  removed = state.logs.remove_range(:under(id), batch).size
    + state.pieces.remove_range(:under(id), batch).size
    + state.periods.remove_range(:under(id), batch).size
    + state.alerts.remove_range(:under(id), batch).size
    + state.copies.remove_range(:under(id), batch).size
  if removed < batch {
    state.removed_hosts.remove(id)
  } else {
    state.removed_hosts.put(id, tx.now + 1ms)
  }
}
