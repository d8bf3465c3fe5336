// Changes a host's budget, and has the rules on budgets that every route and job has to prove.
import time { Date }
import ./alerts
import ./state { BudgetSeconds, EarlierBudget, Host, Period, State }

// The caller saves the host.
pub inline fn change(
  edit state: State,
  now: Moment,
  host_id: Str,
  edit host: Host,
  seconds: BudgetSeconds,
) {
  // Until a host has history, a new budget replaces all of its others, so a slip can be put right.
  current = host.period.first_day(time.date(now))
  has_history = state.pieces.count_under(host_id) > 0
  host.earlier_budgets = if has_history { budgets_before(host, current) } else { [] }
  host.budget_seconds = seconds
  alerts.save_periods(edit state, now, host_id, host, rebudgeted(state, host_id, current, seconds))
}

// Returns the budgets of all of a host's periods before the current one.
fn budgets_before(host: Host, current: Date) -> List<EarlierBudget> {
  claim every earlier in result { earlier.until <= current }
  claim every day: Date {
    if day < current {
      result.first_where(earlier => day < earlier.until)?.seconds == host.budget_for(day)
    }
  }

  // One may reach this period already, or even pass it if the clock has been set back.
  earlier = host.earlier_budgets
  ended = earlier.find_where(budget => budget.until >= current) else earlier.size
  seconds = earlier.get(ended)?.seconds else host.budget_seconds
  earlier[..ended] + [EarlierBudget { until: current, seconds }]
}

// Returns the periods that have a total and aren't over, with a new budget.
fn rebudgeted(
  state: State,
  host_id: Str,
  current: Date,
  budget_seconds: BudgetSeconds,
) -> List<(Date, Period)> {
  claim every (first_day, period) in result {
    first_day >= current
      and state.periods.row((host_id, first_day))?.throttled == period.throttled
      and period.budget_seconds == budget_seconds
  }

  claim every day: Date {
    if day >= current and state.periods.row((host_id, day)) is not none {
      result.any(listed => listed.0 == day)
    }
  }

  // The prover can't follow a walk that begins at a date, and a host has at most one period a day.
  keys = state.periods.all().under(host_id).keys()
  prove every day: Date {
    if state.periods.row((host_id, day)) is not none { keys.has((host_id, day)) }
  }

  var open = List<(Date, Period)>()
  for done, (_, first_day) in keys {
    invariant every i in 0..done {
      keys[i].1 < current or open.any(listed => listed.0 == keys[i].1)
    }

    if first_day < current { continue }
    period =
      state.periods.get((host_id, first_day)) else panic("the key was just read from this table")
    open.push((first_day, Period { ..period, budget_seconds }))
  }

  open
}

// Once a host has history, a period that's over keeps its budget, whenever its logs arrive.
pub spec fn keeps_past(before: State, after: State, now: Moment) -> Bool {
  every id: Text {
    every day: Date {
      if before.hosts.row(id) is some(was)
          and after.hosts.row(id) is some(host)
          and (any start: Moment { before.pieces.row((id, start)) is not none })
          and day < was.period.first_day(time.date(now)) {
        after.period(id, host, day).budget_seconds == before.period(id, was, day).budget_seconds
      }
    }
  }
}

// When a host's budget changes, the current period and all the later ones have the new one.
pub spec fn applies_at_once(before: State, after: State, now: Moment) -> Bool {
  every id: Text {
    every day: Date {
      if before.hosts.row(id) is some(was)
          and after.hosts.row(id) is some(host)
          and host.budget_seconds != was.budget_seconds
          and day >= was.period.first_day(time.date(now)) {
        after.period(id, host, day).budget_seconds == host.budget_seconds
      }
    }
  }
}
