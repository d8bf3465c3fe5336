// Notices when a period's total first passes its budget. The alert that this saves is what keeps
// it from being noticed again.
import error
import json { Json }
import time { Date }
import server/jobs
import server/saved_state { Tx }
import ./state { Alert, Host, State }
import ./totals

pub data AlertKey { host_id: Text, first_day: Date }
pub AlertKey is Json { is_saved = true }

// The alerts that are still to be mailed.
pub data Mails {}

pub Mails is jobs.Queue {
  name = "mails"
  Value = AlertKey
}

// Call this in the change that edits the period's total or its budget.
pub fn raise_if_due(edit state: State, edit tx: Tx, host_id: Str, host: Host, first_day: Date) {
  period = state.periods.get((host_id, first_day)) else panic("the caller has saved this period")
  if not period.is_over_budget() or state.alerts.has((host_id, first_day)) { return }

  worst = totals.worst_stretches(state, host_id, host, first_day)
  state.alerts.insert((host_id, first_day), Alert { raised_at: tx.now, period, worst })
  Mails {}.add(edit tx, host.manager, AlertKey { host_id, first_day })
}

// Queues a mail again, but only if it's certain that the relay never accepted it.
pub fn retry_mail(edit state: State, edit tx: Tx, host_id: Str, host: Host, first_day: Date) {
  var alert = error.found(state.alerts.get((host_id, first_day)))
  if alert.delivery is not :failed {
    fail error.conflict("only a mail that failed can be tried again", code: "not_failed")
  }

  alert.delivery = :waiting
  state.alerts.put((host_id, first_day), alert)
  Mails {}.add(edit tx, host.manager, AlertKey { host_id, first_day })
}
