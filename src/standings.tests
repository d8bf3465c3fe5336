import ./fixtures { minute }
import ./state { Period }

fn monday() -> Date { time.date(minute(0)) }

fn add_host(edit state: State, id: Str, manager: Str, period: Period?) {
  state.hosts.insert(id, Host {
    manager,
    name: "rig",
    model_id: "m",
    owner_email: "owner@example.com",
    period: :day,
    budget_seconds: 1,
  })

  if period is some(saved) { state.periods.insert((id, monday()), saved) }
}

fn ids(state: State, last: Standing?) -> List<Text> {
  ranked(state, "ann", monday(), last).map(standing => standing.host_id)
}

// These are small, so that shares often tie.
type Seconds = Int where 0 <= it <= 4
data DrawnHost { is_anns: Bool, is_observed: Bool, throttled: Seconds, budget: Seconds }

fn plain_rank(host: DrawnHost) -> (Int, F64) {
  if not host.is_observed { return (1, 0.0) }
  share = if host.throttled == 0 { 0.0 } else { F64(host.throttled) / F64(host.budget) }
  (if host.throttled > host.budget { 0 } else { 2 }, -share)
}

test "a manager's hosts are ranked as a plain sort would, from any of them on" (
  drawn: [DrawnHost; 10],
) {
  var state = State {}
  for i, DrawnHost { is_anns, is_observed, throttled, budget } in drawn {
    period = Period { throttled: 1s * throttled, budget_seconds: budget }
    manager = if is_anns { "ann" } else { "bo" }
    add_host(edit state, "{i}", manager, if is_observed { period } else { none })
  }

  anns = List.filled_by(10, i => i).filter(i => drawn[i].is_anns)
  expected = anns.sorted_by(i => plain_rank(drawn[i])).map(i => "{i}")
  expect ids(state, none) == expected
  for i, last in ranked(state, "ann", monday(), none) {
    expect ids(state, last) == expected[i + 1..]
  }
}

test "shares are compared exactly, however large the budgets" {
  var state = State {}
  for (id, budget_seconds) in [("a", Int.max_value()), ("b", Int.max_value() - 1)] {
    add_host(edit state, id, "ann", Period { throttled: 24h, budget_seconds })
  }

  expect ids(state, none) == ["b", "a"]
}
