// A host whose gap is too short for its sensor makes a piece of every sample, so one log can fill
// its history. slow/quota.py sends the largest such logs that fit, since those need a quiet
// machine.
import exec
import ./support/lab

fn lone_samples(count: Size) -> Text { lab.log_text(List.filled_by(count, i => (2 * i, 95))) }

fn main() {
  server = lab.start()
  rig = lab.add_rig(lab.join("ann"), max_gap_seconds: 1)

  // The first is the largest log, and the second is one sample too many.
  for count in [699_050, 272_728] {
    if rig.has_room_for(lone_samples(count)) { panic("{count} lone samples were taken") }
  }

  rig.expect_upload(lone_samples(20_000), 201)
  rig.expect_size(220_000, 220_000)
  if not rig.latest_totals().is_empty() { panic("a silence was counted") }

  // This fills every silence, and goes on from every lone sample but the last.
  rig.expect_upload(lab.log_text(List.filled_by(39_999, second => (second, 95))), 201)
  if rig.latest_totals() != [lab.Total { seconds: 39_998 }] { panic("the total is wrong") }

  _ = exec.stop(server, :kill, 0s)
}
