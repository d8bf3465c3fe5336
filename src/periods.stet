// The routes that show a host's throttled time in each budget period.
import error
import json { Json }
import time { Date }
import server/http { Request, Response, SignedIn }
import server/verbs { Verbs }
import ./access
import ./alerts
import ./paging { Listing, Wanted }
import ./replay { Stretch }
import ./state { Delivery, Host, Period, State, database }
import ./stretches { worst_stretches }
import ./throttle { Table }

pub fn add_routes(edit router: http.Router<Text>) {
  router.read("GET /hosts/:id/periods", list)
  router.read("GET /hosts/:id/periods/:day", show)
  router.write("POST /hosts/:id/periods/:day/retry-mail", retry_mail)
}

pub data PeriodView is Json {
  start: Moment,
  end: Moment,
  throttled_seconds: time.Seconds,
  observed_seconds: time.Seconds,
  budget_seconds: Int,
  alert: AlertView?,
  worst_stretches: List<StretchView>? = none,
}

pub data AlertView is Json { raised_at: Moment, mail: Delivery }

pub data StretchView is Json {
  start: Moment,
  end: Moment,
  seconds: time.Seconds,
  hottest_state: Text,
  peak_celsius: F64,
}

pub fn view(state: State, host_id: Str, host: Host, first_day: Date, period: Period) -> PeriodView {
  span = host.period.span(first_day)
  PeriodView {
    start: span.start,
    end: span.end,
    throttled_seconds: period.throttled,
    observed_seconds: state.observed(host_id, span),
    budget_seconds: period.budget_seconds,
    alert: state.alerts.read((host_id, first_day), alert => AlertView {
      raised_at: alert.raised_at,
      mail: alert.delivery,
    }),
  }
}

fn stretch_view(states: Table, stretch: Stretch) -> StretchView {
  Stretch { span, level, peak_celsius } = stretch
  StretchView {
    start: span.start,
    end: span.end,
    seconds: span.length(),
    hottest_state: throttle.state_name(states, level),
    peak_celsius,
  }
}

fn list(caller: SignedIn<Text>, request: Request, id: Str, wanted: Wanted) -> Listing<PeriodView> {
  database.read(request, state => {
    host = access.managed_host(state, caller.id, id)
    rows = state.periods.all().under(id).reversed()
    paging.listing(
      rows.page(
        wanted.from,
        wanted.limit,
        ((_, first_day), period) => view(state, id, host, first_day, period),
      )
    )
  })
}

// `day` is any day in the period.
fn show(caller: SignedIn<Text>, request: Request, id: Str, day: Date) -> PeriodView {
  database.read(request, state => {
    host = access.managed_host(state, caller.id, id)
    first_day = host.period.first_day(day)
    period = error.found(state.periods.get((id, first_day)))
    worst = worst_stretches(state, id, host, first_day)
    PeriodView {
      ..view(state, id, host, first_day, period),
      worst_stretches: worst.map(stretch => stretch_view(state.table_of(host), stretch)),
    }
  })
}

fn retry_mail(caller: SignedIn<Text>, request: Request, id: Str, day: Date) -> Response {
  database.write(request, caller, (state, tx) => {
    host = access.managed_host(state, tx.user_id, id)
    alerts.retry_mail(edit state, id, host.period.first_day(day))
    http.empty(202)
  })
}
