// Ranks a manager's hosts by how each stands against its budget on one day.
import time { Date }
import ./state { BudgetSeconds, Host, State }

// These are in the order that the fleet lists them.
pub type Status = over | silent | within

// All that decides a host's place in the fleet.
pub data Standing {
  status: Status,
  throttled_micros: Size,
  budget_seconds: BudgetSeconds,
  host_id: Text,
}

// This reads one period and no pieces, so a long history doesn't slow it.
fn standing(state: State, host_id: Str, host: Host, day: Date) -> Standing {
  claim result.host_id == host_id and agrees(state, result, host, day)

  // `State.period` doesn't say whether a period is saved, and asking again slows a page by a fifth.
  first_day = host.period.first_day(day)
  saved = state.periods.get((host_id, first_day))
  period = saved else host.empty_period(first_day)
  Standing {
    status: if saved is none { :silent } else if period.is_over_budget() { :over } else { :within },
    throttled_micros: period.throttled.micros(),
    budget_seconds: period.budget_seconds,
    host_id,
  }
}

// Whether a standing has the figures and the status of its host's own period.
spec fn agrees(state: State, standing: Standing, host: Host, day: Date) -> Bool {
  Standing { status, throttled_micros, budget_seconds, host_id } = standing
  first_day = host.period.first_day(day)
  period = state.periods.row((host_id, first_day))
    else return status is :silent
      and throttled_micros == 0
      and budget_seconds == host.budget_for(first_day)
  throttled_micros == period.throttled.micros()
    and budget_seconds == period.budget_seconds
    and status is not :silent
    and (status is :over) == (throttled_micros > budget_seconds * 1_000_000)
}

spec fn has_greater_share(a: Standing, b: Standing) -> Bool {
  if a.throttled_micros == 0 { return false }
  if b.throttled_micros == 0 { return true }
  if b.budget_seconds == 0 { return false }
  a.budget_seconds == 0
    or a.throttled_micros * b.budget_seconds > b.throttled_micros * a.budget_seconds
}

spec fn is_before(a: Standing, b: Standing) -> Bool {
  if a.status != b.status { return a.status is :over or b.status is :within }
  has_greater_share(a, b) or (not has_greater_share(b, a) and a.host_id < b.host_id)
}

// So the rows can be sorted, and no two hosts have the same place.
proof fn is_an_order(a: Standing, b: Standing, c: Standing) {
  claim not (is_before(a, b) and is_before(b, a))
  claim a.host_id == b.host_id or is_before(a, b) or is_before(b, a)
  claim not is_before(a, c) or is_before(a, b) or is_before(b, c)
}

// Compares the shares of their budgets exactly, without dividing by a budget that may be 0.
fn Standing.uses_more_than(self, other: Standing) -> Bool {
  if other.throttled_micros == 0 { return @throttled_micros > 0 }
  i128(@throttled_micros) * other.budget_seconds > i128(other.throttled_micros) * @budget_seconds
}

// A tie goes by id, which is the order of the list of hosts.
fn Standing.comes_before(self, other: Standing) -> Bool {
  claim result == is_before(self, other)

  if @status != other.status { return Int(@status) < Int(other.status) }
  @uses_more_than(other) or (not other.uses_more_than(self) and @host_id < other.host_id)
}

// Returns the standings of all of a manager's hosts that come after `last`, in order.
pub fn ranked(state: State, manager: Str, day: Date, last: Standing?) -> List<Standing> {
  claim every listed in result {
    state.hosts.row(listed.host_id) is some(host)
      and host.manager == manager
      and agrees(state, listed, host, day)
      and (last is not some(shown) or is_before(shown, listed))
  }

  claim every id: Text {
    if state.hosts.row(id) is some(host)
        and host.manager == manager
        and (last is not some(shown) or is_before(shown, standing(state, id, host, day))) {
      result.any(listed => listed.host_id == id)
    }
  }

  claim every j in 0..result.size {
    every i in 0..j {
      is_before(result[i], result[j]) and result[i].host_id != result[j].host_id
    }
  }

  hosts = state.hosts.all_with_key(it => it.manager, manager).to_list()
  all = hosts.map(((id, host)) => standing(state, id, host, day))
  var left = all.filter(next => last is not some(shown) or shown.comes_before(next))
  prove every a in left {
    every b in left {
      every c in left { not is_before(a, c) or is_before(a, b) or is_before(b, c) }
    }
  } by {
    is_an_order(a, b, c)
  }

  prove every j in 0..left.size {
    every i in 0..j { left[i].host_id != left[j].host_id }
  }

  prove is_strict_weak_order(left, (a, b) => a.comes_before(b))
  left.sort_with((a, b) => a.comes_before(b))
  left
}
