// The route that shows all of a manager's hosts on one day, with the worst first.
import error
import format
import json { Json }
import time { Date }
import server/http { Request, SignedIn }
import server/verbs { Verbs }
import ./access
import ./paging { Listing, Wanted }
import ./periods { PeriodView }
import ./standings { Standing, Status }
import ./state { BudgetSeconds, State, database }
import ./timeline

pub fn add_routes(edit router: http.Router<Text>) { router.read("GET /fleet", list) }

data Asked { day: Date? }
Asked is http.Query { null_is_none = false }

data Row is Json {
  host_id: Text,
  name: Text,
  period: format.Flat<PeriodView>,
  last_sample: Moment?,
  status: Status,
}

fn list(caller: SignedIn<Text>, request: Request, asked: Asked, wanted: Wanted) -> Listing<Row> {
  now = Clock.now()
  day = asked.day else time.date(now)
  if day.year < 1970 or day > time.date(now + 24h) {
    fail error.bad_request("day must be from 1970-01-01 through tomorrow")
  }

  last = read_cursor(wanted.from, day)
  database.read(request, state => {
    left = standings.ranked(state, caller.id, day, last)
    Listing {
      items: left.first_items(wanted.limit).map(standing => row(state, caller.id, standing, day)),
      next: if left.size > wanted.limit { cursor(left[wanted.limit - 1], day) } else { none },
    }
  })
}

fn row(state: State, manager: Str, standing: Standing, day: Date) -> Row {
  Standing { host_id, status, .. } = standing
  host = access.managed_host(state, manager, host_id)
  first_day = host.period.first_day(day)
  period = state.period(host_id, host, first_day)
  Row {
    host_id,
    name: host.name,
    period: format.Flat(periods.view(state, host_id, host, first_day, period)),
    last_sample: timeline.last_sample(state.pieces, host_id),
    status,
  }
}

// A cursor has the standing of its page's last row, and not a count of rows, so a host that's
// added, removed or moved between two pages doesn't make the next one skip or repeat another.
fn cursor(last: Standing, day: Date) -> Text {
  "{day}.{last.status.name}.{last.throttled_micros}.{last.budget_seconds}.{last.host_id}"
}

// Returns none for anything but one of this day's cursors.
fn read_cursor(text: Str, day: Date) -> Standing? {
  [of_day, status, micros, budget, host_id] = text.split('.').list() else return none
  if Date.parse(of_day) != day { return none }
  Standing {
    status: try Status.from_name(status),
    throttled_micros: try Size.of(try micros.to_int()),
    budget_seconds: try BudgetSeconds.of(try budget.to_int()),
    host_id,
  }
}
