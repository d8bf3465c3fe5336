// Alerts, and the rules on when one is raised and on what becomes of its mail.
part of state

// What has become of an alert's mail. With `:unconfirmed`, the relay may have accepted it, and with
// `:failed`, it certainly hasn't.
pub type Delivery = waiting | unconfirmed | sent | failed

// The user that the mailer's changes are made for. Acting for a user takes the store's operator,
// which no route or other job has.
pub const mailer_id = "(mailer)"

// That a period passed its budget, with how things stood then.
pub data Alert {
  raised_at: Moment,
  period: Period,
  worst: List<Stretch>,
  delivery: Delivery = :waiting,
}

fn period_over_budget_has_alert(before: State, after: State, edit tx: Tx) {
  holds = after.periods.all_changes(
    before.periods,
    (key, _, now) => now is not some(period)
      or not period.is_over_budget()
      or after.alerts.has(key),
  )
  kept = tx.keeps_rule("a period that's over its budget has an alert", holds)
  proved require kept
}

fn alert_begins_over_budget(before: State, after: State, edit tx: Tx) {
  holds = after.alerts.all_changes(before.alerts, (key, was, now) => match (was, now) {
    (none, some(alert)) => after.periods.get(key) == alert.period
      and alert.period.is_over_budget()
      and alert.delivery is :waiting
    else => true
  })

  kept = tx.keeps_rule("an alert begins as waiting, for a period that's over its budget", holds)
  proved require kept
}

fn alert_lasts_as_long_as_host(before: State, after: State, edit tx: Tx) {
  holds = after.alerts.all_changes(before.alerts, ((host_id, _), was, now) => match (was, now) {
    (none, _) => true
    (some(_), none) => not after.hosts.has(host_id)
    (some(earlier), some(alert)) => Alert { ..alert, delivery: earlier.delivery } == earlier
  })

  kept = tx.keeps_rule("an alert and its figures last as long as its host", holds)
  proved require kept
}

fn only_mailer_says_what_became_of_mail(before: State, after: State, edit tx: Tx) {
  holds = after.alerts.all_changes(before.alerts, (_, was, now) => match (was, now) {
    (some(earlier), some(alert)) => may_move(earlier.delivery, alert.delivery, tx.user_id)
    else => true
  })

  kept = tx.keeps_rule("only the mailer says what became of a mail", holds)
  proved require kept
}

// Only the mailer can know that the relay didn't accept a mail, so only it may move one on from
// `:unconfirmed`, which could have its owner mailed twice.
fn may_move(from: Delivery, to: Delivery, user_id: Str) -> Bool {
  from == to or match from {
    :waiting | :unconfirmed => user_id == mailer_id
    :failed => to is :waiting
    :sent => false
  }
}

// The queue only says how many mails a manager has, and not which.
fn waiting_alert_has_mail_queued(before: State, after: State, edit tx: Tx) {
  holds = after.alerts.all_changes(
    before.alerts,
    ((host_id, _), _, now) => now?.delivery != :waiting
      or after.hosts.get(host_id) is not some(host)
      or Mails {}.count_for(tx, host.manager) > 0,
  )
  tx.guard_rule("a waiting alert has a mail queued", holds)
}
