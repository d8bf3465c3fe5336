import tasks
import server/scenarios
import ./scenes {
  Readings, Setup, add_rig, at, december, hot_state, mails_sent, monday, sign_up, with_server,
}

with scenarios

test "the time between logs counts if it's within the host's gap" {
  with_server(() => {
    ann = sign_up("ann")
    (with_gap, without) = (add_rig(ann, Setup { max_gap_seconds: 900 }), add_rig(ann))
    for rig in [with_gap, without] {
      expect 1 == mails_sent(
        () => for hour in reverse 0..6 {
          rig.upload(List.filled_by(6, i => (at("00:00") + 1h * hour + 10m * i, 95)))
        }
      )
    }

    expect with_gap.times(monday) == (21_000, 21_000) and with_gap.stretches(monday) == [21_000]
    period = with_gap.period(monday)
    expect period.text_at("worst_stretches.0.start") == "{at("00:00")}"
    expect period.text_at("worst_stretches.0.end") == "{at("05:50")}"
    expect without.times(monday) == (18_000, 18_000)
    expect without.stretches(monday) == List.filled(5, 3_000)
  })
}

test "a gap of under five minutes replaces the five minutes too" {
  with_server(() => {
    rig = add_rig(sign_up("ann"), Setup { max_gap_seconds: 60 })
    rig.upload([(at("09:00"), 95), (at("09:01"), 95)])
    rig.upload([(at("09:03"), 95), (at("09:04"), 95)])
    expect rig.times(monday) == (120, 120)
  })
}

test "a period's stretch runs to its end, if the next log is within the gap" {
  with_server(() => {
    rig = add_rig(sign_up("ann"), Setup { max_gap_seconds: 86_400 })
    rig.upload([(at("22:00"), 95), (at("23:00"), 95)])
    rig.upload([(at("23:00", december(8)), 60), (at("23:30", december(8)), 60)])
    expect rig.times(monday) == (7_200, 7_200) and rig.stretches(monday) == [7_200]
  })
}

test "a host that's shut down hot inside one log is charged for that only if it has no gap" {
  with_server(() => {
    ann = sign_up("ann")
    (with_gap, without) = (add_rig(ann, Setup { max_gap_seconds: 900 }), add_rig(ann))
    log = [
      (at("09:00"), 95),
      (at("09:05"), 95),
      (at("09:00", december(10)), 60),
      (at("09:10", december(10)), 60),
    ]
    expect mails_sent(() => with_gap.upload(log)) == 0
    expect with_gap.times(monday) == (300, 300) and with_gap.times(december(10)) == (0, 600)
    expect with_gap.get("/periods").int_at("items.size") == 2
    for day in [8, 9] { expect with_gap.period(december(day)).status() == 404 }

    expect mails_sent(() => without.upload(log)) == 4
    expect [7, 8, 9, 10].map(day => without.times(december(day)))
      == [(54_000, 54_000), (86_400, 86_400), (86_400, 86_400), (32_400, 33_000)]
  })
}

test "a silence is longer than the gap, and ends a stretch but not the state" {
  with_server(() => {
    rig = add_rig(sign_up("ann"), Setup { max_gap_seconds: 900 })
    rig.upload([(at("09:00"), 95), (at("09:15"), 95), (at("09:30:01"), 85), (at("09:31:01"), 85)])
    expect rig.times(monday) == (960, 960) and rig.stretches(monday) == [900, 60]
  })
}

test "a lone sample moves the state, and a later log can join up with it" {
  with_server(() => {
    rig = add_rig(sign_up("ann"), Setup { max_gap_seconds: 300 })
    first: Readings = [
      (at("09:00"), 95),
      (at("09:05"), 95),
      (at("12:00"), 60),
      (at("15:00"), 85),
      (at("15:05"), 85),
    ]
    second: Readings = [(at("12:04"), 95), (at("12:06"), 95)]
    expect mails_sent(() => rig.upload(first)) == 0
    expect rig.times(monday) == (300, 600) and rig.history_size() == 35
    expect mails_sent(() => rig.upload(second)) == 1
    expect rig.times(monday) == (720, 960) and rig.history_size() == 47

    shown = rig.period(monday).body
    expect 0 == mails_sent(() => {
      for log in [first, second] { expect rig.try_upload(log).status() == 200 }

      // Once their files are gone, they're compared with the history itself.
      for _ in 0..2 {
        _ = rig.manager.delete("{rig.path}/logs/{rig.get("/logs").text_at("items.0.id")}")
      }

      for log in [first, second] { rig.upload(log) }
    })

    expect rig.period(monday).body == shown and rig.history_size() == 47
  })
}

test "a log of lone samples is kept, and has no period" {
  with_server(() => {
    rig = add_rig(sign_up("ann"), Setup { max_gap_seconds: 300 })
    rig.upload([(at("09:00"), 95), (at("10:00"), 95)])
    expect rig.history_size() == 22 and rig.get("/periods").int_at("items.size") == 0
    expect rig.period(monday).status() == 404
  })
}

test "a lone sample stands against a later log that has its moment, or passes over it" {
  with_server(() => {
    rig = add_rig(sign_up("ann"), Setup { max_gap_seconds: 300 })
    rig.upload([(at("09:00"), 95), (at("10:00"), 95)])
    rig.upload([(at("09:00"), 60), (at("09:04"), 60)])
    expect rig.times(monday) == (240, 240) and rig.history_size() == 12 + 11
    rig.upload([(at("09:58"), 60), (at("10:01"), 60)])
    expect rig.times(monday) == (300, 420) and rig.history_size() == 12 + 12 + 12

    // Those logs cover that time now.
    rig.upload([(at("09:01"), 60), (at("09:02"), 60), (at("09:59"), 95)])
    expect rig.times(monday) == (300, 420) and rig.history_size() == 36
  })
}

// This is the exception to rule 17 in NOTES.md.
test "the beginning of a log that overlaps another can keep a lone sample that the whole loses" {
  with_server(() => {
    (ann, setup) = (sign_up("ann"), Setup { states: [hot_state], max_gap_seconds: 900 })
    (whole, cut) = (add_rig(ann, setup), add_rig(ann, setup))
    log: Readings = [(at("08:00"), 60), (at("09:55"), 95), (at("10:05"), 95)]
    expect 0 == mails_sent(() => {
      for rig in [whole, cut] { rig.upload([(at("10:00"), 60), (at("10:10"), 60)]) }

      whole.upload(log)
      cut.upload(log[..2])
      cut.upload(log)
    })

    expect whole.times(monday) == (0, 600) and cut.times(monday) == (300, 900)
  })
}

fn overnight() -> Readings {
  tuesday = december(8)
  [(at("23:50"), 95), (at("23:54"), 95), (at("23:58"), 95), (at("00:02", tuesday), 95)]
    + [(at("06:00", tuesday), 85), (at("06:05", tuesday), 70), (at("06:10", tuesday), 70)]
}

test "a series gives the same figures wherever it's cut, and in either order" {
  with_server(() => {
    (ann, series) = (sign_up("ann"), overnight())
    var uploads: List<List<(Int, Int)>> = [[(0, 7)]]
    for count in 3..=5 { uploads.extend([[(0, count), (3, 7)], [(3, 7), (0, count)]]) }

    for runs in uploads {
      rig = add_rig(ann, Setup { max_gap_seconds: 300 })
      expect mails_sent(() => for (first, end) in runs { rig.upload(series[first..end]) }) == 0
      expect rig.times(monday) == (600, 600) and rig.times(december(8)) == (420, 720)
    }
  })
}

test "runs of a series that race give the same figures too" {
  with_server(() => {
    (rig, series) = (add_rig(sign_up("ann"), Setup { max_gap_seconds: 300 }), overnight())
    runs = [(0, 5), (3, 7), (3, 5), (4, 6)]
    _ = simulate(only: [], () => tasks.map_index(4, i => rig.upload(series[runs[i].0..runs[i].1])))
    expect rig.times(monday) == (600, 600) and rig.times(december(8)) == (420, 720)
  })
}
