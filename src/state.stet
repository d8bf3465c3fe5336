// The stored data, and the rules that every change to it has to pass.
import smtp
import time { Date }
import server/api_keys
import server/attachments
import server/jobs { Queue }
import server/saved_state { Tx }
import server/store
import ./alerts { Mails, queue_mails }
import ./budgets
import ./calendar { PeriodKind }
import ./gaps { MaxGap }
import ./history
import ./replay { Span, Stretch }
import ./segment { Segment }
import ./throttle { Name, Table }

pub data Model { name: Name, states: Table }

pub type Email = Text
  where smtp.Address.parse_international(it) is not none, "must be an email address"

pub type BudgetSeconds = Int where it >= 0

// A budget that a host had before a change, with the first day of the period that it changed in.
pub data EarlierBudget { until: Date, seconds: BudgetSeconds }

pub data Host {
  manager: Text,
  name: Name,
  model_id: Text,
  owner_email: Email,
  period: PeriodKind,
  budget_seconds: BudgetSeconds,
  max_gap_seconds: MaxGap? = none,
  copy_email: Email? = none,
  earlier_budgets: List<EarlierBudget> = [],  // oldest first
}

// The budget that it had as this period ended, or its present one if the period isn't over.
pub fn Host.budget_for(self, first_day: Date) -> BudgetSeconds {
  @earlier_budgets.first_where(earlier => first_day < earlier.until)?.seconds else @budget_seconds
}

pub data HostIndexes { manager: store.Index<Text>, model: store.Index<(Text, Text)> }

pub HostIndexes is store.Indexes<Text, Host> {
  fn add_keys(edit self, _id: Text, host: Host) {
    @manager.add(host.manager)
    @model.add((host.manager, host.model_id))
  }
}

pub data Log { file: attachments.File, uploaded_at: Moment, sample_count: Size, span: Span }

pub data LogIndexes { start: store.Index<(Text, Moment)> }

pub LogIndexes is store.Indexes<(Text, Text), Log> {
  fn add_keys(edit self, key: (Text, Text), log: Log) { @start.add((key.0, log.span.start)) }
}

// The store adds these amounts up as it starts and at each edit, so none of them is saved.
pub data SegmentIndexes { size: store.Index<Text>, observed_micros: store.Index<(Text, Date)> }

pub SegmentIndexes is store.Indexes<(Text, Moment), Segment> {
  fn add_keys(edit self, key: (Text, Moment), segment: Segment) {
    @size.add_amount(key.0, segment.size())

    // A row doesn't know its host's kind of period, but every period is made of whole days.
    for day in PeriodKind.day.periods_in(segment.observed()) {
      part = segment.observed().cut_to(PeriodKind.day.span(day)) else panic("it has time that day")
      @observed_micros.add_amount((key.0, day), part.length().micros())
    }
  }
}

pub type Total = Duration where it >= 0s

pub data Period { throttled: Total = 0s, budget_seconds: BudgetSeconds }

// A total that just equals its budget hasn't passed it.
pub fn Period.is_over_budget(self) -> Bool {
  claim result == (@throttled.micros() > @budget_seconds * 1_000_000)

  @throttled > Duration.from_seconds(@budget_seconds)
}

// What has become of an alert's mail. With `:unconfirmed`, the relay may have accepted it, and with
// `:failed`, it certainly hasn't.
pub type Delivery = waiting | unconfirmed | sent | failed

// The user that the mailer's changes are made for. Acting for a user takes the store's operator,
// which no route or other job has.
pub const mailer_id = "(mailer)"

// Only the mailer can know that the relay didn't accept a mail, so only it may move one on from
// `:unconfirmed`, which could lead to a second copy.
fn may_move(from: Delivery, to: Delivery, user_id: Str) -> Bool {
  from == to or match from {
    :waiting | :unconfirmed => user_id == mailer_id
    :failed => to is :waiting
    :sent => false
  }
}

// That a period passed its budget, with how things stood then.
pub data Alert {
  raised_at: Moment,
  period: Period,
  worst: List<Stretch>,
  delivery: Delivery = :waiting,
}

// What an owner was mailed, kept until its copy has been sent or dropped. The words can't be
// written again, since the host may have been renamed.
pub data MailCopy { owner_email: Text, subject: Text, text: Text, may_be_sent: Bool = false }

pub data RemovalIndexes { due: store.Due }

pub RemovalIndexes is store.Indexes<Text, Moment> {
  fn add_keys(edit self, _host_id: Text, due: Moment) { @due.add(due) }
}

pub type State {
  pub models: store.Table<(Text, Text), Model> = store.Table(),  // by manager and id
  pub hosts: store.Table<Text, Host, store.InMemory, HostIndexes> = store.Table(),

  // By host and the file's SHA-256, so a host has each log once.
  pub logs: store.Table<(Text, Text), Log, store.InMemory, LogIndexes> = store.Table(),

  // By host and the time of the first sample.
  pub segments: store.Table<(Text, Moment), Segment, store.InMemory, SegmentIndexes> =
    store.Table(),

  // All three by host and the period's first day.
  pub periods: store.Table<(Text, Date), Period> = store.Table(),
  pub alerts: store.Table<(Text, Date), Alert> = store.Table(),
  pub copies: store.Table<(Text, Date), MailCopy> = store.Table(),

  // The hosts whose history is still to be deleted, and when the next batch is due.
  pub removed_hosts: store.Table<Text, Moment, store.InMemory, RemovalIndexes> = store.Table(),
}

pub State is store.Tables

pub const database = saved_state.Database<State>.new()

pub fn State.table_of(self, host: Host) -> Table {
  model = @models.get((host.manager, host.model_id)) else panic("a host's model is never removed")
  model.states
}

// A period has its budget even while it has no total.
pub fn State.period(self, host_id: Str, host: Host, first_day: Date) -> Period {
  @periods.get((host_id, first_day)) else Period { budget_seconds: host.budget_for(first_day) }
}

pub fn State.history_size(self, host_id: Str) -> Size { @segments.sum_by(it => it.size, host_id) }

// All the time that counts in one of a host's periods, throttled or not.
pub fn State.observed(self, host_id: Str, period: Span) -> Duration {
  days = time.date(period.start).through(time.date(period.end - 24h))
  micros = days.sum(day => @segments.sum_by(it => it.observed_micros, (host_id, day)))
  Duration.checked_from_micros(micros) else panic("observed time fits in its period")
}

pub const max_history_size = 3_000_000
const max_models = 1_000
const max_hosts = 10_000

// Whether the host's segments that begin from `first` to `last`, and their neighbors, are each
// under the right key and clear of the next.
fn State.are_apart(self, host_id: Str, first: Moment, last: Moment) -> Bool {
  earlier = @segments.all().under(host_id).before((host_id, first)).reversed().limit(1).values()
  var free_from = earlier.first()?.span().end else first
  for row in @segments.all().under(host_id).from((host_id, first)) {
    (start, span) = (row.key().1, row.value().span())
    if start != span.start or start < free_from { return false }
    if start > last { break }
    free_from = span.end
  }

  true
}

// What's left of a removed host is nobody's, and a job deletes it.
fn State.may_change_history(self, tx: Tx, host_id: Str) -> Bool {
  is_manager = @hosts.read(host_id, host => host.manager == tx.user_id) else return true
  is_manager or api_keys.list(tx.members, :team(host_id)).any(key => tx.user_id == "key:{key.id}")
}

// Returns each host whose segments changed, with the starts of the first and the last of those. An
// upload may change 100,000, which is too many to look up each one's caller and neighbors.
fn changed_segments(
  before: history.Segments,
  after: history.Segments,
) -> Map<Text, (Moment, Moment)> {
  var changed = Map<Text, (Moment, Moment)>()
  _ = after.all_changes(before, ((host_id, start), _, _) => {
    edit starts = changed.get_or_insert(host_id, (start, start))
    starts = (min(starts.0, start), max(starts.1, start))
    true
  })

  changed
}

pub State is saved_state.Stored {
  keeps_members = true
  keeps_files = true
  keeps_jobs = true

  fn add_to_change(before: State, edit after: State, edit tx: Tx) {
    queue_mails(before, after, edit tx)
  }

  fn rules(before: State, after: State, edit tx: Tx) {
    // A new table won't compile until it's listed here.
    State { models, hosts, logs, segments, periods, alerts, copies, removed_hosts: _ } = after

    own_models = models.all_changes(before.models, ((manager, _), _, _) => manager == tx.user_id)
    kept_own_models = tx.keeps_rule("a manager changes only their own models", own_models)
    proved require kept_own_models

    own_hosts = hosts.all_old_rows(before.hosts, host => host.manager == tx.user_id)
      and hosts.all_new_values(before.hosts, host => host.manager, id => id == tx.user_id)
    kept_own_hosts = tx.keeps_rule("a manager changes only their own hosts", own_hosts)
    proved require kept_own_hosts

    changed = changed_segments(before.segments, segments)
    own_history = logs.all_changes(before.logs, (key, _, _) => after.may_change_history(tx, key.0))
      and changed.all((id, _) => after.may_change_history(tx, id))
      and periods.all_changes(before.periods, (key, _, _) => after.may_change_history(tx, key.0))
      and alerts.all_changes(
        before.alerts,
        (key, _, _) => tx.user_id == mailer_id or after.may_change_history(tx, key.0),
      )
    tx.guard_rule("only a host's manager and its own key change its history", own_history)

    // Every saved total depends on these.
    same_basis = hosts.all_changes(before.hosts, (_, was, now) => match (was, now) {
      (some(earlier), some(host)) => host.model_id == earlier.model_id
        and host.period == earlier.period
        and host.max_gap_seconds == earlier.max_gap_seconds
      else => true
    })

    kept_same_basis =
      tx.keeps_rule("a host keeps its model, its kind of period and its gap", same_basis)
    proved require kept_same_basis

    has_model = hosts.all_new_values(
      before.hosts,
      host => (host.manager, host.model_id),
      key => models.has(key),
    )
      and models.all_changes(
        before.models,
        (key, was, _) => was is none or hosts.count_by(it => it.model, key) == 0,
      )
    kept_has_model = tx.keeps_rule("a host's model stays as it is", has_model)
    proved require kept_has_model

    no_overlap = changed.all((id, (first, last)) => after.are_apart(id, first, last))
    tx.guard_rule("no time is in two of a host's segments", no_overlap)

    // A history that's older than the limit may be over it, and then keeps all that it has.
    has_room = changed.all(
      (id, _) => after.history_size(id) <= max(max_history_size, before.history_size(id))
    )
    tx.guard_rule("no history grows to over its limit", has_room)

    // Time that was forgotten would be counted again, if its log were sent again.
    history_stays = segments.all_changes(
      before.segments,
      ((host_id, _), was, now) => was is none
        or not hosts.has(host_id)
        or (was is some(earlier) and now is some(later) and later.keeps(earlier)),
    )
      and periods.all_changes(
        before.periods,
        ((host_id, _), _, now) => now is not none or not hosts.has(host_id),
      )
    kept_history_stays =
      tx.keeps_rule("samples and totals last as long as their host", history_stays)
    proved require kept_history_stays

    // The prover doesn't follow an index's sums, so this is checked for the figures that are shown.
    times_fit = periods.all_changes(before.periods, ((host_id, first_day), _, now) => {
      period = now else return true
      span = (hosts.get(host_id) else return true).period.span(first_day)
      observed = after.observed(host_id, span)
      0s < observed <= span.length() and period.throttled <= observed
    })

    tx.guard_rule("a period has observed time, which its total fits in", times_fit)

    none_missed = periods.all_changes(
      before.periods,
      (key, _, now) => now is not some(period) or not period.is_over_budget() or alerts.has(key),
    )
    kept_none_missed = tx.keeps_rule("a period that's over its budget has an alert", none_missed)
    proved require kept_none_missed

    none_false = alerts.all_changes(before.alerts, (key, was, now) => match (was, now) {
      (none, some(alert)) => periods.get(key) == alert.period
        and alert.period.is_over_budget()
        and alert.delivery is :waiting
      else => true
    })

    kept_none_false =
      tx.keeps_rule("an alert begins as waiting, for a period that's over its budget", none_false)
    proved require kept_none_false

    alerts_stay = alerts.all_changes(before.alerts, ((host_id, _), was, now) => match (was, now) {
      (none, _) => true
      (some(_), none) => not hosts.has(host_id)
      (some(earlier), some(alert)) => Alert { ..alert, delivery: earlier.delivery } == earlier
    })

    kept_alerts_stay =
      tx.keeps_rule("an alert and its figures last as long as its host", alerts_stay)
    proved require kept_alerts_stay

    moves_in_order = alerts.all_changes(before.alerts, (_, was, now) => match (was, now) {
      (some(earlier), some(alert)) => may_move(earlier.delivery, alert.delivery, tx.user_id)
      else => true
    })

    kept_moves_in_order =
      tx.keeps_rule("only the mailer says what became of a mail", moves_in_order)
    proved require kept_moves_in_order

    // The queue only says how many mails a manager has, and not which.
    has_mail = alerts.all_changes(
      before.alerts,
      ((host_id, _), _, now) => now?.delivery != :waiting
        or hosts.get(host_id) is not some(host)
        or Mails {}.count_for(tx, host.manager) > 0,
    )
    tx.guard_rule("a waiting alert has a mail queued", has_mail)

    own_copies = copies.all_changes(
      before.copies,
      ((host_id, _), _, now) => tx.user_id == mailer_id or (now is none and not hosts.has(host_id)),
    )
    kept_own_copies = tx.keeps_rule("only the mailer changes a host's copies", own_copies)
    proved require kept_own_copies

    // So an address that's set later brings no copy of a mail that has gone out.
    copies_begin = copies.all_changes(before.copies, (key, was, now) => {
      kept = now else return true
      (was is some(earlier) and MailCopy { ..kept, may_be_sent: earlier.may_be_sent } == earlier)
        or (before.alerts.get(key)?.delivery == :waiting
          and alerts.get(key)?.delivery == :unconfirmed
          and hosts.get(key.0) is some(host)
          and host.copy_email is not none)
    })

    kept_copies_begin =
      tx.keeps_rule("a copy is written only as its mail goes to the owner", copies_begin)
    proved require kept_copies_begin

    copies_end = alerts.all_changes(
      before.alerts,
      (key, was, now) => was?.delivery != :unconfirmed
        or now?.delivery is not some(:waiting | :failed)
        or not copies.has(key),
    )
    kept_copies_end = tx.keeps_rule("a mail that wasn't sent keeps no copy", copies_end)
    proved require kept_copies_end

    tx.guard_rule(
      "a manager has at most 1,000 models",
      models.count_under(tx.user_id) <= max_models,
      message: "You have too many models.",
    )

    tx.guard_rule(
      "a manager has at most 10,000 hosts",
      hosts.count_by(it => it.manager, tx.user_id) <= max_hosts,
      message: "You have too many hosts.",
    )

    // Every total is the throttled time in its host's history. That's too slow to check as it runs.
    if not tx.skips_proof {
      proof history.others_stay_right(before, after)
      proved require if history.all_are_right(before) { history.all_are_right(after) }

      // These cover the periods that have no total too, so there's no end of them to check.
      proved require budgets.keeps_past(before, after, tx.now)
      proved require budgets.applies_at_once(before, after, tx.now)
    }
  }
}
