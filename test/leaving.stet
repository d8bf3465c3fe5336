// Sends a hot log as soon as its manager's account is deleted. On real cores, that races with
// anything that the server leaves until after its answer.
import exec
import web
import ./support/lab

fn add_rig(manager: Str) -> lab.Rig {
  lab.add_rig(lab.join(manager), period: "day", budget_seconds: 600, max_gap_seconds: 900)
}

fn main() {
  server = lab.start(log: :file("server.log", :truncate))
  (other, hot_log) = (add_rig("bo"), lab.log_text([(0, 95), (900, 60)]))
  for n in 0..30 {
    rig = add_rig("ann{n}")
    _ = rig.manager.request("/me", web.Request { method: "DELETE" })
    rig.expect_upload(hot_log, 401)
  }

  other.expect_upload(hot_log, 201)
  other.wait_for_mails()
  _ = exec.stop(server, :term, 10s)
  mails = lab.mails_in("server.log")
  if mails.size != 1 { panic("the mails are {mails}") }
}
