// Opens data that the server wrote before hosts had gaps or observed time. A scene can't, since it
// doesn't use real password hashes.
import exec
import io
import json { Json }
import ./support/lab

// Ann's one host has six hourly logs from 2026-12-07, each of six samples at 95 degrees. She has
// deleted their files, and its owner has been mailed.
const old_data = embed "support/data_before_gaps/"

data Alert is Json { raised_at: Text, mail: Text }
data Stretch is Json { seconds: Int }

data Period is Json {
  throttled_seconds: Int,
  observed_seconds: Int,
  alert: Alert,
  worst_stretches: List<Stretch> = [],
}

data Listed is Json { id: Text }
data Page<T> { items: List<T> }
Page<T: Json> is Json

fn expect_times(rig: lab.Rig, throttled_seconds: Int, observed_seconds: Int) -> List<Int> {
  // A second mail would take a new alert, or this one's going back to waiting.
  alert = Alert { raised_at: "2027-01-07T16:20:37.168Z", mail: "sent" }
  expected = Period { throttled_seconds, observed_seconds, alert }
  period = rig.manager.get_json<Period>("/hosts/{rig.id}/periods/2026-12-07")
  fleet = rig.manager.get_json<Page<Period>>("/fleet?day=2026-12-07")
  if fleet.items != [expected] or (Period { ..period, worst_stretches: [] }) != expected {
    panic("the period is {json.encode(period)}")
  }

  period.worst_stretches.map(stretch => stretch.seconds)
}

fn main() {
  io.make_folders("data")
  for (name, bytes) in old_data { io.save("data/{name}", bytes) }

  server = lab.start()
  manager = lab.log_in("ann", "ann password")
  rig = lab.with_new_key(manager, manager.get_json<Page<Listed>>("/hosts").items[0].id)
  if expect_times(rig, 18_000, 18_000) != List.filled(5, 3_000) { panic("a stretch is wrong") }
  rig.expect_size(78, 78)

  // It goes on counting as it did, with every interval of a log and five minutes between logs.
  rig.expect_upload("time,celsius\n2026-12-07T05:55:00Z,60\n2026-12-07T12:00:00Z,60\n", 201)
  _ = expect_times(rig, 18_300, 40_200)
  _ = exec.stop(server, :kill, 0s)
}
