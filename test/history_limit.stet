// Takes two hosts' histories to the real limit, which the scenes only try a small version of.
import exec
import tasks
import web
import ./support/lab { Rig, Total }

const log_size = 400_000
const august = 61 * 86_400

fn log(n: Int) -> Text { lab.flapping((n - 1) * log_size, log_size) }

fn expect_refused(rig: Rig, text: Str) {
  size = rig.history_size()
  if rig.has_room_for(text) { panic("a log took the history to {rig.history_size()}") }
  rig.expect_size(size, size)
}

fn fill(rig: Rig) {
  for n in 1..=7 { rig.expect_upload(log(n), 201) }

  rig.expect_size(2_800_010, 2_850_000)
  expect_refused(rig, log(8))
  rig.wait_for_mails()
  june = Total { seconds: 1_296_000, mail: "sent" }
  july = Total { seconds: 104_000 }
  if rig.latest_totals() != [july, june] { panic("a total or an alert is wrong") }
  if rig.log_ids().size != 7 { panic("a refused log was kept") }
}

fn send_what_fits(rig: Rig) {
  size = rig.history_size()
  rig.expect_upload(log(7), 200)
  rig.expect_upload(lab.flapping(0, 2), 201)
  rig.expect_size(size, size)
  rig.expect_upload(lab.log_text([(august, 95), (august + 600, 60)]), 201)
  rig.expect_size(size + 12, size + 12)
  if rig.latest_totals()[0].seconds != 600 { panic("August's total is wrong") }
}

fn race(rig: Rig) {
  for n in 1..=6 { rig.expect_upload(log(n), 201) }

  (seventh, eighth) = (log(7), log(8))
  (first, second) = tasks.all(() => rig.has_room_for(seventh), () => rig.has_room_for(eighth))
  if first == second { panic("there's room for just one of two logs that race") }
}

// Adds single pieces, of which the last leaves the size at exactly the limit.
fn top_up(rig: Rig) {
  var next = august
  while rig.history_size() < 2_996_000 {
    rig.expect_upload(lab.flapping(next, 3_000), 201)
    next += 3_000
  }

  count = 3_000_000 - 10 - rig.history_size()
  expect_refused(rig, lab.flapping(next, count + 1))
  rig.expect_upload(lab.flapping(next, count), 201)
  rig.expect_size(3_000_000, 3_000_000)
}

fn main() {
  var server = lab.start()
  manager = lab.join("ann")
  (rig, racer) = (lab.add_rig(manager), lab.add_rig(manager))
  fill(rig)
  send_what_fits(rig)

  // Neither deleting its logs nor a restart makes room.
  size = rig.history_size()
  for id in rig.log_ids() {
    _ = manager.request("/hosts/{rig.id}/logs/{id}", web.Request { method: "DELETE" })
  }

  _ = exec.stop(server, :kill, 0s)
  server = lab.start()
  rig.expect_size(size, size)
  expect_refused(rig, log(8))

  race(racer)
  top_up(racer)
  _ = exec.stop(server, :kill, 0s)
}
