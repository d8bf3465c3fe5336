import server/scenarios { checkpoint, wait }
import ./scenes { add_hot_rig, at, sign_up, with_server }

with scenarios

const monday = "2026-12-07"

fn mails_sent(scene: fn()) -> Int {
  since = checkpoint()
  scene()
  wait(1m)
  since.outgoing_calls("MAIL").size
}

test "the time between logs counts if it's within the host's gap" {
  with_server(() => {
    ann = sign_up("ann")
    (with_gap, without) = (add_hot_rig(ann, gap: 900), add_hot_rig(ann, gap: none))
    for rig in [with_gap, without] {
      expect 1 == mails_sent(
        () => for hour in reverse 0..6 {
          rig.send(List.filled_by(6, i => (at("00:00") + 1h * hour + 10m * i, 95)))
        }
      )
    }

    expect with_gap.times(monday) == (21_000, 21_000) and with_gap.stretches(monday) == [21_000]
    period = with_gap.get("/periods/{monday}")
    expect period.text_at("worst_stretches.0.start") == "{at("00:00")}"
    expect period.text_at("worst_stretches.0.end") == "{at("05:50")}"
    expect without.times(monday) == (18_000, 18_000)
    expect without.stretches(monday) == List.filled(5, 3_000)
  })
}

test "a gap of under five minutes replaces the five minutes too" {
  with_server(() => {
    rig = add_hot_rig(sign_up("ann"), gap: 60)
    rig.send([(at("09:00"), 95), (at("09:01"), 95)])
    rig.send([(at("09:03"), 95), (at("09:04"), 95)])
    expect rig.times(monday) == (120, 120)
  })
}

test "a period's stretch runs to its end, if the next log is within the gap" {
  with_server(() => {
    rig = add_hot_rig(sign_up("ann"), gap: 86_400)
    rig.send([(at("22:00"), 95), (at("23:00"), 95)])
    rig.send([(at("23:00", day: 8), 60), (at("23:30", day: 8), 60)])
    expect rig.times(monday) == (7_200, 7_200) and rig.stretches(monday) == [7_200]
  })
}
