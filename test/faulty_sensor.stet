// A host with a faulty sensor sends all that it can to a small server, which has to leave room for
// another manager's host.
import exec
import ./support/lab

fn main() {
  server = lab.start(memory: "256M")
  (faulty, other) = (lab.add_rig(lab.join("ann")), lab.add_rig(lab.join("bo")))

  var sent = 0, count: Size = 100_000
  loop {
    if faulty.has_room_for(lab.flapping(sent, count)) {
      sent += count
    } else if count > 2 {
      count = max(count / 2, 2)
    } else {
      break
    }
  }

  faulty.expect_size(2_999_989, 3_000_000)
  other.expect_upload(lab.log_text(List.filled_by(600_000, second => (second, 60))), 201)
  other.expect_size(1, 4_999)
  _ = exec.stop(server, :kill, 0s)
}
