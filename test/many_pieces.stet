// Each of a host's logs adds a piece in every gap, which doubles the work of a late log. It has to
// be stopped before that keeps other writers waiting for seconds.
import exec
import ./support/lab

fn log(n: Int) -> Text {
  step = 1 << (22 - n)
  var readings = List<(Int, Int)>()
  for second in step / 2..1 << 21 by step { readings.extend([(second, 85), (second + 1, 85)]) }

  lab.log_text(readings)
}

fn main() {
  server = lab.start()
  rig = lab.add_rig(lab.join("ann"))
  for n in 1..=17 { rig.expect_upload(log(n), 201) }

  rig.expect_size(1_572_852, 1_572_852)
  if rig.has_room_for(log(18)) { panic("a log took the history to {rig.history_size()}") }
  rig.expect_size(1_572_852, 1_572_852)
  _ = exec.stop(server, :kill, 0s)
}
