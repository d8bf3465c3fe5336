// Sends the largest log, and one that's a byte larger, and then kills the server to see that the
// totals are really on the disk. The host changes state at every sample, and passes its budget on
// every day.
import exec
import time { Timestamp }
import unix
import ./support/lab { Total }

const max_log_bytes = 16 << 20

// The samples are 45 seconds apart, so they fill most of 2025, and half of each day is throttled.
fn largest_log() -> Text {
  first = time.parse("2025-01-01T00:00:00Z") else panic("that's a time")
  var log = "time,celsius\n"
  for i in 0..364 * 1_920 + 1 {
    log.add("{Timestamp.of(first + 45s * i)},{if i % 2 == 0 { 95 } else { 50 }}\n")
  }

  log + "\n".repeat(max_log_bytes - log.size)
}

fn main() {
  var server = lab.start()
  rig = lab.add_rig(lab.join("ann"), period: "day", budget_seconds: 600)

  log = largest_log()
  rig.expect_upload(log + "\n", 413)
  rig.expect_upload(log, 201)
  rig.wait_for_mails()

  // It's all really on the disk, and isn't counted again.
  _ = exec.stop(server, :kill, 0s)
  server = lab.start()
  rig.expect_upload(log, 200)
  rig.expect_upload(log.trim_end(), 400)
  rig.expect_upload("{log.trim_end()}\n", 201)
  expected = Total { seconds: 43_200, mail: "sent" }
  if rig.latest_totals() != List.filled(200, expected) { panic("a total is wrong") }

  // On Windows, :term is a kill.
  stopped = exec.stop(server, :term, 10s)
  if stopped is not :exited(0) and Process.system() is not :windows {
    panic("the server didn't stop cleanly")
  }
}
