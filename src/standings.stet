// Ranks a manager's hosts by how each stands against its budget on one day.
import time { Date }
import ./state { BudgetSeconds, Host, State }

// These are in the order that the fleet lists them.
pub type Status = over | silent | within

// All that decides a host's place in the fleet.
pub data Standing {
  status: Status,
  throttled_micros: Size,
  budget_seconds: BudgetSeconds,
  host_id: Text,
}

// This reads one period and no segments, so a long history doesn't slow it.
fn standing(state: State, host_id: Str, host: Host, day: Date) -> Standing {
  period = state.periods.get((host_id, host.period.first_day(day))) else return Standing {
    status: :silent,
    throttled_micros: 0,
    budget_seconds: host.budget_seconds,
    host_id,
  }

  Standing {
    status: if period.is_over_budget() { :over } else { :within },
    throttled_micros: period.throttled.micros(),
    budget_seconds: period.budget_seconds,
    host_id,
  }
}

// Compares the shares of their budgets exactly, without dividing by a budget that may be 0.
fn Standing.uses_more_than(self, other: Standing) -> Bool {
  if other.throttled_micros == 0 { return @throttled_micros > 0 }
  i128(@throttled_micros) * other.budget_seconds > i128(other.throttled_micros) * @budget_seconds
}

// A tie goes by id, which is the order of the list of hosts.
fn Standing.comes_before(self, other: Standing) -> Bool {
  if @status != other.status { return Int(@status) < Int(other.status) }
  @uses_more_than(other) or (not other.uses_more_than(self) and @host_id < other.host_id)
}

// Returns the standings of all of a manager's hosts that come after `last`, in order.
pub fn ranked(state: State, manager: Str, day: Date, last: Standing?) -> List<Standing> {
  hosts = state.hosts.all_with_key(it => it.manager, manager).to_list()
  all = hosts.map(((id, host)) => standing(state, id, host, day))
  var left = all.filter(next => last is not some(shown) or shown.comes_before(next))
  left.sort_with((a, b) => a.comes_before(b))
  left
}
