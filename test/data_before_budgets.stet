// Opens data that the server wrote before it kept earlier budgets, counted a host's last reading or
// needed a log to end in a line break.
import exec
import io
import json { Json }
import web
import ./support/lab

// Ann's one host has sent this log. Its owner has been mailed, and was told of a peak of 92.
const old_data = embed "support/data_before_budgets/"

const log =
  "time,celsius\n2026-12-07T09:00:00Z,91\n2026-12-07T09:10:00Z,92\n2026-12-07T09:15:00Z,110"

data Listed is Json { id: Text }
data Page is Json { items: List<Listed> }
data Alert is Json { raised_at: Text, mail: Text }
data Stretch is Json { seconds: Int, hottest_state: Text, peak_celsius: Int }

data Period is Json {
  throttled_seconds: Int,
  budget_seconds: Int,
  alert: Alert,
  worst_stretches: List<Stretch>,
}

fn expect_old_period(rig: lab.Rig) {
  period = rig.manager.get_json<Period>("/hosts/{rig.id}/periods/2026-12-07")
  expected = Period {
    throttled_seconds: 900,
    budget_seconds: 600,
    alert: Alert { raised_at: "2027-01-07T21:29:04.397Z", mail: "sent" },
    worst_stretches: [Stretch { seconds: 900, hottest_state: "critical", peak_celsius: 110 }],
  }

  if period != expected { panic("the period is {json.encode(period)}") }
}

fn main() {
  io.make_folders("data/blobs")
  for (name, bytes) in old_data {
    match name.strip_prefix("blobs/") {
      some(blob) => io.save("data/blobs/{blob}", bytes)
      none => io.save("data/{name}", bytes)
    }
  }

  server = lab.start(log: :file("server.log", :truncate))
  manager = lab.log_in("ann", "ann password")
  rig = lab.with_new_key(manager, manager.get_json<Page>("/hosts").items[0].id)
  expect_old_period(rig)

  // The log can still be downloaded, but not sent again.
  log_id = manager.get_json<Page>("/hosts/{rig.id}/logs").items[0].id
  if manager.get("/hosts/{rig.id}/logs/{log_id}").body != log.bytes { panic("the log has changed") }
  rig.expect_upload(log, 400)

  change = web.Request { method: "PATCH", body: :json(`{"budget_seconds":7200}`) }
  _ = manager.request("/hosts/{rig.id}", change)
  rig.expect_upload("time,celsius\n2027-01-06T09:00:00Z,95\n2027-01-06T09:15:00Z,60\n", 201)
  budget = manager.get_json<Period>("/hosts/{rig.id}/periods/2027-01-06").budget_seconds
  if budget != 600 { panic("January 6 has a budget of {budget}") }
  rig.wait_for_mails()
  expect_old_period(rig)

  _ = exec.stop(server, :term, 10s)
  mails = lab.mails_in("server.log")
  if mails != [`"bo@example.com": "rig-7 is over its throttle budget for 2027-01-06"`] {
    panic("the mails are {mails}")
  }
}
