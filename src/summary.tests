import ./calendar { PeriodKind }
import ./fixtures { minute, minutes, three_states }
import ./replay { Stretch }
import ./state { Period }

fn summary_for(period: PeriodKind) -> Summary {
  host = Host {
    manager: "ann",
    name: "rig-7",
    model_id: "m",
    owner_email: "ann@example.com",
    period,
    budget_seconds: 0,
  }

  alert = Alert {
    raised_at: minute(300),
    period: Period { throttled: 95m, budget_seconds: 3_600 },
    worst: [
      Stretch { span: minutes(120, 210), level: 3, peak_celsius: 101.5 },
      Stretch { span: minutes(0, 5), level: 2, peak_celsius: 90.0 },
    ],
  }

  of(host, three_states(), time.date(minute(0)), alert)
}

expect summary_for(:day).subject == "rig-7 is over its throttle budget for 2027-02-01"
expect summary_for(:month).subject == "rig-7 is over its throttle budget for 2027-02"

expect summary_for(:week).text == """
  rig-7 has been throttled for 1h35m0s in the week of 2027-02-01 (UTC). Its budget is 1h0m0s.

  The longest stretches so far:

  1. 1h30m0s, from 2027-02-01T02:00:00Z to 2027-02-01T03:30:00Z
     Hottest state: critical. Peak: 101.5 C.

  2. 5m0s, from 2027-02-01T00:00:00Z to 2027-02-01T00:05:00Z
     Hottest state: hot. Peak: 90 C.

  This is the only mail about this host for this period.

  """
