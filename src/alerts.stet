// Notices when a period's total first passes its budget. The alert that this saves is what keeps
// it from being noticed again.
import json { Json }
import time { Date }
import server/jobs
import server/saved_state { Tx }
import ./state { Alert, Host, State }
import ./totals

pub data AlertKey { host_id: Text, first_day: Date }
pub AlertKey is Json { is_saved = true }

// The alerts that are still to be mailed.
pub data Mails {}

pub Mails is jobs.Queue {
  name = "mails"
  Value = AlertKey
}

// Call this in the change that edits the period's total or its budget.
pub fn raise_if_due(edit state: State, edit tx: Tx, host_id: Str, host: Host, first_day: Date) {
  period = state.periods.get((host_id, first_day)) else panic("the caller has saved this period")
  if not period.is_over_budget() or state.alerts.has((host_id, first_day)) { return }

  worst = totals.worst_stretches(state, host_id, host, first_day)
  state.alerts.insert((host_id, first_day), Alert { raised_at: tx.now, period, worst })
  Mails {}.add(edit tx, host.manager, AlertKey { host_id, first_day })
}
