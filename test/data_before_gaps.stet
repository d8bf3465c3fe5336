// Opens data that the server wrote before hosts had gaps or observed time.
import exec
import json
import ./support/lab { Alert, Page, Period }
import ./support/saved_data

// Ann's one host has six hourly logs from 2026-12-07, each of six samples at 95 degrees. She has
// deleted their files, and its owner has been mailed.
const files = embed "support/data_before_gaps/"

fn expect_times(rig: lab.Rig, throttled_seconds: Int, observed_seconds: Int) -> List<Int> {
  // A second mail would take a new alert, or this one's going back to waiting.
  alert = Alert { raised_at: "2027-01-07T16:20:37.168Z", mail: "sent" }
  expected = Period { throttled_seconds, observed_seconds, budget_seconds: 600, alert }
  period = rig.period("2026-12-07")
  fleet = rig.manager.get_json<Page<Period>>("/fleet?day=2026-12-07")
  if fleet.items != [expected] or (Period { ..period, worst_stretches: [] }) != expected {
    panic("the period is {json.encode(period)}")
  }

  period.worst_stretches.map(stretch => stretch.seconds)
}

fn main() {
  (server, rig) = saved_data.open(files)
  if expect_times(rig, 18_000, 18_000) != List.filled(5, 3_000) { panic("a stretch is wrong") }
  rig.expect_size(78, 78)

  // It goes on counting as it did, with every interval of a log and five minutes between logs.
  rig.expect_upload("time,celsius\n2026-12-07T05:55:00Z,60\n2026-12-07T12:00:00Z,60\n", 201)
  _ = expect_times(rig, 18_300, 40_200)
  _ = exec.stop(server, :kill, 0s)
}
