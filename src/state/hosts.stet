// Models and hosts, and the rules on how their settings may change.
part of state

pub data Model { name: Name, states: Table }

pub type Email = Text
  where smtp.Address.parse_international(it) is not none, "must be an email address"

pub type BudgetSeconds = Int where it >= 0

// A budget that a host had before a change, with the first day of the period that it changed in.
pub data EarlierBudget { until: Date, seconds: BudgetSeconds }

pub data Host {
  manager: Text,
  name: Name,
  model_id: Text,
  owner_email: Email,
  period: PeriodKind,
  budget_seconds: BudgetSeconds,
  max_gap_seconds: MaxGap? = none,
  copy_email: Email? = none,
  earlier_budgets: List<EarlierBudget> = [],  // oldest first
}

// The budget that it had as this period ended, or its present one if the period isn't over.
pub fn Host.budget_for(self, first_day: Date) -> BudgetSeconds {
  @earlier_budgets.first_where(earlier => first_day < earlier.until)?.seconds else @budget_seconds
}

pub data HostIndexes { manager: store.Index<Text>, model: store.Index<(Text, Text)> }

pub HostIndexes is store.Indexes<Text, Host> {
  fn add_keys(edit self, _id: Text, host: Host) {
    @manager.add(host.manager)
    @model.add((host.manager, host.model_id))
  }
}

pub fn State.table_of(self, host: Host) -> Table {
  model = @models.get((host.manager, host.model_id)) else panic("a host's model is never removed")
  model.states
}

// Every saved total depends on these.
fn host_keeps_model_period_and_gap(before: State, after: State, edit tx: Tx) {
  holds = after.hosts.all_changes(before.hosts, (_, was, now) => match (was, now) {
    (some(earlier), some(host)) => host.model_id == earlier.model_id
      and host.period == earlier.period
      and host.max_gap_seconds == earlier.max_gap_seconds
    else => true
  })

  kept = tx.keeps_rule("a host keeps its model, its kind of period and its gap", holds)
  proved require kept
}

fn model_in_use_stays(before: State, after: State, edit tx: Tx) {
  holds = after.hosts.all_new_values(
    before.hosts,
    host => (host.manager, host.model_id),
    key => after.models.has(key),
  )
    and after.models.all_changes(
      before.models,
      (key, was, _) => was is none or after.hosts.count_by(it => it.model, key) == 0,
    )
  kept = tx.keeps_rule("a host's model stays as it is", holds)
  proved require kept
}

// This is only proved. It covers the periods that have no total too, so there's no end of them to
// check.
spec fn budget_changes_only_from_now(before: State, after: State, now: Moment) -> Bool {
  budgets.keeps_past(before, after, now) and budgets.applies_at_once(before, after, now)
}
