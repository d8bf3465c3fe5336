// Pages through the largest fleet, in which the first hosts have long histories, and then deletes
// its manager.
import exec
import json { Json }
import tasks
import web
import ./support/lab

const host_count = 10_000
const senders = 20

data Row is Json { name: Text, throttled_seconds: Int, observed_seconds: Int }

// Host n is throttled for n seconds of June, and is observed for all of it.
fn add_host(manager: web.Client, model_id: Str, n: Int) {
  rig = lab.add_host(manager, model_id, name: "{n}", max_gap_seconds: 86_400)
  days = List.filled_by(30, day => ((day + 1) * 86_400, 60))
  rig.expect_upload(lab.log_text([(0, 95), (n, 60)] + days), 201)
  if n > host_count - 3 { rig.expect_upload(lab.flapping(31 * 86_400, 600_000), 201) }
}

fn main() {
  server = lab.start()
  manager = lab.join("ann")
  model_id = lab.add_model(manager)
  _ = tasks.map_index(senders, sender => {
    for n in sender..host_count by senders { add_host(manager, model_id, n + 1) }
  })

  var rows = List<Row>(), from = "", slowest = 0s
  loop {
    began = Clock.monotonic()
    page = manager.get_json<lab.Page<Row>>("/fleet?day=2026-06-15&limit=200&from={from}")
    slowest = max(slowest, Clock.monotonic() - began)
    rows.extend(page.items)
    from = page.next else break
  }

  expected = List.filled_by(host_count, i => {
    n = host_count - i
    Row { name: "{n}", throttled_seconds: n, observed_seconds: 30 * 86_400 }
  })

  if rows != expected { panic("the fleet's rows are wrong") }
  if slowest >= 1s { panic("a page took {slowest}") }
  Log.line("the slowest page took {slowest}")

  rig = lab.with_new_key(manager, lab.hosts(manager)[0].id)
  _ = manager.request("/me", web.Request { method: "DELETE" })
  rig.expect_upload(lab.log_text([(0, 95), (1, 60)]), 401)
  _ = exec.stop(server, :kill, 0s)
}
