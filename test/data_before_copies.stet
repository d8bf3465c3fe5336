// Opens data that the server wrote before hosts had `copy_email`, and reads who is mailed in its
// log.
import exec
import json
import tasks
import ./support/lab { Alert }
import ./support/saved_data

// Ann's one host is rig-7. Its owner, Bo, has been mailed about 2026-12-07.
const files = embed "support/data_before_copies/"

fn mails() -> List<Text> { lab.mails_in("server.log") }

fn main() {
  (server, rig) = saved_data.open(files)
  if lab.hosts(rig.manager)[0].copy_email is not none { panic("an old host has a copy_email") }
  period = rig.period("2026-12-07")
  if period.alert != (Alert { raised_at: "2027-01-07T17:22:22.492Z", mail: "sent" }) {
    panic("the period is {json.encode(period)}")
  }

  // Nobody is mailed about the old period, even with an address, but the next one brings a copy.
  rig.change(`{"copy_email":"lab@example.com"}`)
  rig.expect_upload("time,celsius\n2026-12-08T09:00:00Z,95\n2026-12-08T09:15:00Z,60\n", 201)
  deadline = Clock.monotonic() + 30s
  while mails().size < 2 and Clock.monotonic() < deadline { _ = tasks.sleep(100ms) }

  _ = exec.stop(server, :term, 10s)
  subject = "rig-7 is over its throttle budget for 2026-12-08"
  expected = ["bo", "lab"].map(name => "\"{name}@example.com\": \"{subject}\"")
  if mails() != expected { panic("the mails are {mails()}") }
}
