// Which budget each of a host's periods has. `State.rules` has every route and job prove these.
import time { Date }
import ./state { State }

// Once a host has history, a period that's over keeps its budget, whenever its logs arrive.
pub spec fn keeps_past(before: State, after: State, now: Moment) -> Bool {
  every id: Text {
    every day: Date {
      if before.hosts.row(id) is some(was)
          and after.hosts.row(id) is some(host)
          and (any start: Moment { before.segments.row((id, start)) is not none })
          and day < was.period.first_day(time.date(now)) {
        after.period(id, host, day).budget_seconds == before.period(id, was, day).budget_seconds
      }
    }
  }
}

// When a host's budget changes, the current period and all the later ones have the new one.
pub spec fn applies_at_once(before: State, after: State, now: Moment) -> Bool {
  every id: Text {
    every day: Date {
      if before.hosts.row(id) is some(was)
          and after.hosts.row(id) is some(host)
          and host.budget_seconds != was.budget_seconds
          and day >= was.period.first_day(time.date(now)) {
        after.period(id, host, day).budget_seconds == host.budget_seconds
      }
    }
  }
}
