// Opens data that the server wrote before it kept earlier budgets, counted a host's last reading or
// needed a log to end in a line break.
import exec
import json
import ./support/lab { Alert, Period, Stretch }
import ./support/saved_data

// Ann's one host has sent this log. Its owner has been mailed, and was told of a peak of 92.
const files = embed "support/data_before_budgets/"

const log =
  "time,celsius\n2026-12-07T09:00:00Z,91\n2026-12-07T09:10:00Z,92\n2026-12-07T09:15:00Z,110"

fn expect_old_period(rig: lab.Rig) {
  period = rig.period("2026-12-07")
  expected = Period {
    throttled_seconds: 900,
    observed_seconds: 900,
    budget_seconds: 600,
    alert: Alert { raised_at: "2027-01-07T21:29:04.397Z", mail: "sent" },
    worst_stretches: [Stretch { seconds: 900, hottest_state: "critical", peak_celsius: 110 }],
  }

  if period != expected { panic("the period is {json.encode(period)}") }
}

fn main() {
  (server, rig) = saved_data.open(files)
  expect_old_period(rig)

  // The log can still be downloaded, but not sent again.
  kept = rig.manager.get("/hosts/{rig.id}/logs/{rig.log_ids()[0]}")
  if kept.body != log.bytes { panic("the log has changed") }
  rig.expect_upload(log, 400)

  rig.change(`{"budget_seconds":7200}`)
  rig.expect_upload("time,celsius\n2027-01-06T09:00:00Z,95\n2027-01-06T09:15:00Z,60\n", 201)
  budget = rig.period("2027-01-06").budget_seconds
  if budget != 600 { panic("January 6 has a budget of {budget}") }
  rig.wait_for_mails()
  expect_old_period(rig)

  _ = exec.stop(server, :term, 10s)
  mails = lab.mails_in("server.log")
  if mails != [`"bo@example.com": "rig-7 is over its throttle budget for 2027-01-06"`] {
    panic("the mails are {mails}")
  }
}
