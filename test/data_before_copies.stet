// Opens data that the server wrote before hosts had `copy_email`, and reads who is mailed in its
// log.
import exec
import io
import json { Json }
import tasks
import web
import ./support/lab

// Ann's one host is rig-7. Its owner, Bo, has been mailed about 2026-12-07.
const old_data = embed "support/data_before_copies/"

data Host is Json { id: Text, copy_email: Text?? }
data Hosts is Json { items: List<Host> }
data Alert is Json { raised_at: Text, mail: Text }
data Period is Json { alert: Alert }

fn mails() -> List<Text> { lab.mails_in("server.log") }

fn main() {
  io.make_folders("data")
  for (name, bytes) in old_data { io.save("data/{name}", bytes) }

  server = lab.start(log: :file("server.log", :truncate))
  manager = lab.log_in("ann", "ann password")
  [host] = manager.get_json<Hosts>("/hosts").items else panic("Ann has one host")
  if host.copy_email is not none { panic("an old host has a copy_email") }
  alert = manager.get_json<Period>("/hosts/{host.id}/periods/2026-12-07").alert
  if alert != (Alert { raised_at: "2027-01-07T17:22:22.492Z", mail: "sent" }) {
    panic("the alert is {json.encode(alert)}")
  }

  // Nobody is mailed about the old period, even with an address, but the next one brings a copy.
  change = web.Request { method: "PATCH", body: :json(`{"copy_email":"lab@example.com"}`) }
  _ = manager.request("/hosts/{host.id}", change)
  rig = lab.with_new_key(manager, host.id)
  rig.expect_upload("time,celsius\n2026-12-08T09:00:00Z,95\n2026-12-08T09:15:00Z,60\n", 201)
  deadline = Clock.monotonic() + 30s
  while mails().size < 2 and Clock.monotonic() < deadline { _ = tasks.sleep(100ms) }

  _ = exec.stop(server, :term, 10s)
  subject = "rig-7 is over its throttle budget for 2026-12-08"
  expected = ["bo", "lab"].map(name => "\"{name}@example.com\": \"{subject}\"")
  if mails() != expected { panic("the mails are {mails()}") }
}
