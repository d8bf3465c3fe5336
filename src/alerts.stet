// Notices when a period's total first passes its budget. The alert that this saves is what keeps
// it from being noticed again.
import error
import json { Json }
import system
import time { Date }
import server/jobs
import server/saved_state { Tx }
import ./state { Alert, Host, Period, State }
import ./stretches { worst_stretches }

pub data AlertKey { host_id: Text, first_day: Date }
pub AlertKey is Json { is_saved = true }

// The alerts that are still to be mailed.
pub data Mails {}

pub Mails is jobs.Queue {
  name = "mails"
  Value = AlertKey
}

// The copies that are still to be mailed. They have their own queue, so that they never hold up an
// owner's mail.
pub data Copies {}

pub Copies is jobs.Queue {
  name = "copies"
  Value = AlertKey

  // A limit would refuse the change that saves what became of the owner's mail.
  max_backlog_from_jobs = system.no_limit
}

// The mailer calls this as it finishes with the owner's mail.
pub inline fn queue_any_copy(state: State, edit tx: Tx, key: AlertKey) {
  if state.copies.has((key.host_id, key.first_day)) and state.hosts.get(key.host_id) is some(host) {
    tx.allow_when_full()
    Copies {}.add(edit tx, host.manager, key)
  }
}

// This runs at the end of every change, so a route can't forget it. An alert that goes back to
// waiting from `:unconfirmed` needs nothing, since the mailer does that while it still has the job.
pub inline fn queue_mails(before: State, after: State, edit tx: Tx) {
  _ = after.alerts.all_changes(before.alerts, ((host_id, first_day), was, now) => {
    if now?.delivery == :waiting
        and (was?.delivery else :failed) == :failed
        and after.hosts.get(host_id) is some(host) {
      Mails {}.add(edit tx, host.manager, AlertKey { host_id, first_day })
    }

    true
  })
}

// Every change to a period's total or budget is saved by this.
pub fn save_periods(
  edit state: State,
  now: Moment,
  host_id: Str,
  host: Host,
  periods: [(Date, Period)],
) {
  claim identical(state, State { ..old state, periods: state.periods, alerts: state.alerts })
  claim every (first_day, _) in periods {
    state.periods.row((host_id, first_day)) is some(saved) and periods.has((first_day, saved))
  }

  claim every key: (Text, Date) {
    identical(state.periods.row(key), (old state).periods.row(key))
      or (key.0 == host_id and periods.any(listed => listed.0 == key.1))
  }

  claim adds_only_due_alerts(old state, state)
  claim every key: (Text, Date) {
    identical(state.periods.row(key), (old state).periods.row(key)) or not is_missed(state, key)
  }

  for (first_day, period) in periods { state.periods.put((host_id, first_day), period) }

  for done, (first_day, _) in periods {
    invariant every i in 0..done { not is_missed(state, (host_id, periods[i].0)) }

    period = state.periods.get((host_id, first_day)) else panic("that period was just saved")
    if not period.is_over_budget() or state.alerts.has((host_id, first_day)) { continue }

    worst = worst_stretches(state, host_id, host, first_day)
    state.alerts.insert((host_id, first_day), Alert { raised_at: now, period, worst })
  }
}

spec fn adds_only_due_alerts(before: State, after: State) -> Bool {
  every key: (Text, Date) {
    identical(after.alerts.row(key), before.alerts.row(key))
      or (before.alerts.row(key) is none
        and after.alerts.row(key) is some(alert)
        and after.periods.row(key) == alert.period
        and alert.period.is_over_budget()
        and alert.delivery is :waiting)
  }
}

spec fn is_missed(state: State, key: (Text, Date)) -> Bool {
  state.periods.row(key) is some(period)
    and period.is_over_budget()
    and state.alerts.row(key) is none
}

// Has a mail sent again, but only if it's certain that the relay never accepted it.
pub fn retry_mail(edit state: State, host_id: Str, first_day: Date) {
  var alert = error.found(state.alerts.get((host_id, first_day)))
  if alert.delivery is not :failed {
    fail error.conflict("only a mail that failed can be tried again", code: "not_failed")
  }

  alert.delivery = :waiting
  state.alerts.put((host_id, first_day), alert)
}
