// The stored data, and the rules that every change to it has to pass. Each part has the rows and
// the rules of one subject. A `guard_rule` is checked at every change, and a `keeps_rule` is also
// proved of every route and job.
part state/access, state/hosts, state/history, state/alerts, state/copies, state/limits

import smtp
import time { Date }
import server/api_keys
import server/attachments
import server/jobs { Queue }
import server/saved_state { Tx }
import server/store
import ./alerts { Mails, queue_mails }
import ./budgets
import ./calendar { PeriodKind }
import ./gaps { MaxGap }
import ./history
import ./piece { Piece }
import ./replay { Span, Stretch }
import ./throttle { Name, Table }

pub data RemovalIndexes { due: store.Due }

pub RemovalIndexes is store.Indexes<Text, Moment> {
  fn add_keys(edit self, _host_id: Text, due: Moment) { @due.add(due) }
}

pub type State {
  pub models: store.Table<(Text, Text), Model> = store.Table(),  // by manager and id
  pub hosts: store.Table<Text, Host, store.InMemory, HostIndexes> = store.Table(),

  // By host and the file's SHA-256, so a host has each log once.
  pub logs: store.Table<(Text, Text), Log, store.InMemory, LogIndexes> = store.Table(),

  // By host and the time of the first sample.
  pub pieces: Pieces = store.Table(),

  // All three by host and the period's first day.
  pub periods: store.Table<(Text, Date), Period> = store.Table(),
  pub alerts: store.Table<(Text, Date), Alert> = store.Table(),
  pub copies: store.Table<(Text, Date), MailCopy> = store.Table(),

  // The hosts whose history is still to be deleted, and when the next batch is due.
  pub removed_hosts: store.Table<Text, Moment, store.InMemory, RemovalIndexes> = store.Table(),
}

// Pieces were once called segments, and are still saved under that name.
pub State is store.Tables { pieces as "segments" }

pub const database = saved_state.Database<State>.new()

pub State is saved_state.Stored {
  keeps_members = true
  keeps_files = true
  keeps_jobs = true

  fn add_to_change(before: State, edit after: State, edit tx: Tx) {
    queue_mails(before, after, edit tx)
  }

  // Call each rule from here. The parts' `proved require`s reach the routes and jobs only through
  // a function that has one of its own.
  fn rules(before: State, after: State, edit tx: Tx) {
    // A new table won't compile until it's listed here, so that its rules aren't forgotten.
    State {
      models: _,
      hosts: _,
      logs: _,
      pieces: _,
      periods: _,
      alerts: _,
      copies: _,
      removed_hosts: _,
    } = after

    changed = changed_pieces(before.pieces, after.pieces)

    // state/access.stet
    manager_changes_own_models(before, after, edit tx)
    manager_changes_own_hosts(before, after, edit tx)
    manager_or_key_changes_history(before, after, changed, edit tx)

    // state/hosts.stet
    host_keeps_model_period_and_gap(before, after, edit tx)
    model_in_use_stays(before, after, edit tx)
    if not tx.skips_proof {
      proved require budget_changes_only_from_now(before, after, tx.now)
    }

    // state/history.stet
    pieces_never_overlap(after, changed, edit tx)
    history_lasts_as_long_as_host(before, after, edit tx)
    total_fits_observed_time(before, after, edit tx)
    if not tx.skips_proof {
      proof history.others_stay_right(before, after)
      proved require totals_stay_right(before, after)
    }

    // state/alerts.stet
    period_over_budget_has_alert(before, after, edit tx)
    alert_begins_over_budget(before, after, edit tx)
    alert_lasts_as_long_as_host(before, after, edit tx)
    only_mailer_says_what_became_of_mail(before, after, edit tx)
    waiting_alert_has_mail_queued(before, after, edit tx)

    // state/copies.stet
    only_mailer_changes_copies(before, after, edit tx)
    copy_is_written_as_mail_goes_out(before, after, edit tx)
    unsent_mail_keeps_no_copy(before, after, edit tx)

    // state/limits.stet
    history_stays_within_limit(before, after, changed, edit tx)
    models_stay_within_limit(after, edit tx)
    hosts_stay_within_limit(after, edit tx)
  }
}
