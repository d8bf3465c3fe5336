import tasks
import time { Date }
import server/scenarios { checkpoint, last_as_reply, wait }
import ./scenes {
  Readings, Rig, Setup, add_rig, at, critical_state, december, hot_state, log_text, mails_sent,
  monday, sign_up, with_server,
}

with scenarios

test "a period shows its total and its worst stretches" {
  with_server(() => {
    rig = add_rig(sign_up("ann"))
    rig.upload([
      (at("23:57", december(6)), 91),
      (at("00:02"), 101),
      (at("00:04"), 85),
      (at("00:05"), 79),
      (at("00:06"), 85),
      (at("01:00", december(8)), 20),
    ])
    periods = rig.get("/periods")
    expect [0, 1, 2].map(i => periods.int_at("items.{i}.throttled_seconds")) == [0, 300, 180]
    expect rig.period(monday).json_at("worst_stretches")
      == `[{"start":"2026-12-07T00:00:00.000Z","end":"2026-12-07T00:05:00.000Z","seconds":300,"hottest_state":"critical","peak_celsius":101}]`
    expect rig.period(december(9)).status() == 404
  })
}

// Expects one stretch of 900 s on Monday, and returns its hottest state and its peak.
fn only_stretch(rig: Rig, observed_seconds: Int = 900) -> (Text, Int) {
  expect rig.stretches(monday) == [900] and rig.times(monday) == (900, observed_seconds)
  period = rig.period(monday)
  (
    period.text_at("worst_stretches.0.hottest_state"),
    period.int_at("worst_stretches.0.peak_celsius"),
  )
}

test "the period and the mail have the last reading of a host that goes off while it's throttled" {
  with_server(() => {
    (gap, later): (Int?, Readings) = each((none, []), (900, []), (900, [(at("17:00"), 40)]))
    (last, state, peak) = each((110, "critical", 110), (79, "hot", 92))
    (rig, since) = (add_rig(sign_up("ann"), Setup { max_gap_seconds: gap }), checkpoint())
    rig.upload([(at("09:00"), 91), (at("09:10"), 92), (at("09:15"), last)] + later)
    expect only_stretch(rig) == (state, peak)

    wait(1m)
    expect last_as_reply(since.outgoing_calls("MAIL"))
      .contains("Hottest state: {state}. Peak: {peak} C.")
  })
}

test "a last reading leaves its stretch once another log begins at that moment" {
  with_server(() => {
    setup = Setup { states: [hot_state, critical_state], max_gap_seconds: 900 }
    (rig, since) = (add_rig(sign_up("ann"), setup), checkpoint())
    expect mails_sent(() => rig.upload([(at("09:00"), 91), (at("09:15"), 110)])) == 1
    expect only_stretch(rig) == ("critical", 110)
    expect last_as_reply(since.outgoing_calls("MAIL"))
      .contains("Hottest state: critical. Peak: 110 C.")

    expect mails_sent(() => rig.upload([(at("09:15"), 60), (at("09:20"), 60)])) == 0
    expect only_stretch(rig, observed_seconds: 1_200) == ("hot", 91)
  })
}

test "a reading at a period's very end isn't part of it" {
  with_server(() => {
    rig = add_rig(sign_up("ann"), Setup { max_gap_seconds: each(none, some(900)) })
    rig.upload([(at("23:45"), 91), (at("00:00", december(8)), 110)])
    expect only_stretch(rig) == ("hot", 91)
    expect rig.period(december(8)).status() == 404
  })
}

test "a period shows all the time in it that counts, and one with none isn't shown" {
  with_server(() => {
    ann = sign_up("ann")
    (daily, weekly) = (add_rig(ann), add_rig(ann, Setup { period: "week" }))
    for rig in [daily, weekly] {
      rig.upload([(at("00:00"), 95), (at("00:01"), 20), (at("23:58"), 20)])
      rig.upload([(at("00:03", december(8)), 20), (at("00:04", december(8)), 20)])
      rig.upload([(at("23:59", december(9)), 20), (at("00:00", december(10)), 20)])
    }

    periods = daily.get("/periods")
    expect periods.int_at("items.size") == 3
    expect [0, 1, 2].map(i => periods.int_at("items.{i}.observed_seconds")) == [60, 240, 86_400]
    expect daily.period(december(10)).status() == 404
    expect weekly.times(december(10)) == (60, 86_700)
  })
}

test "the first week of 1970, which began in 1969, has its observed time" {
  with_server(() => {
    rig = add_rig(sign_up("ann"), Setup { period: "week" })
    log = "time,celsius\n1970-01-01T00:00:00Z,95\n1970-01-01T00:01:00Z,95\n"
    expect rig.host.post("/logs", log, :text).status() == 201
    expect rig.times(time.date(Moment.epoch())) == (60, 60)
  })
}

test "logs and periods are listed latest first, a page at a time" {
  with_server(() => {
    rig = add_rig(sign_up("ann"), Setup { states: [hot_state], max_gap_seconds: 900 })
    for day in [8, 7, 9] {
      rig.upload([(at("09:00", december(day)), 95), (at("09:05", december(day)), 60)])
    }

    for (list, field, clock) in [
      ("/logs", "first_sample", "09:00"),
      ("/periods", "start", "00:00"),
    ] {
      first = rig.get("{list}?limit=2")
      second = rig.get("{list}?limit=2&from={first.text_at("next")}")
      for (page, days) in [(first, [9, 8][..]), (second, [7][..])] {
        expect List.filled_by(page.int_at("items.size"), i => page.text_at("items.{i}.{field}"))
          == days.map(day => "{at(clock, december(day))}")
      }

      expect second.json_at("next") == "null"
      expect rig.get("{list}?limit=2&from=nonsense").body == first.body
    }

    expect rig.retry_mail(monday) == 404  // It has no alert.
  })
}

test "a week and a month each have one total" {
  with_server(() => {
    ann = sign_up("ann")
    start = at("00:00", Date { year: 2027, month: 2, day: 1 })  // That's a Monday too.
    next_week = start + 24h * 7
    for (period, total) in [("week", 3m), ("month", 7m)] {
      rig = add_rig(ann, Setup { period })
      rig.upload([(start, 95), (start + 1m, 20), (next_week - 2m, 95), (next_week + 4m, 20)])
      expect rig.throttled(time.date(start)) == total
      expect rig.get("/periods/2027-02-07").text_at("start") == "2027-02-01T00:00:00.000Z"
    }
  })
}

test "a log isn't counted again if it's resent, reworded, grown or deleted" {
  with_server(() => {
    rig = add_rig(sign_up("ann"))
    log: Readings = [(at("00:00"), 95), (at("00:04"), 85)]
    id = rig.try_upload(log).text_at("id")
    expect rig.try_upload(log).status() == 200
    expect rig.host.post("/logs", log_text(log).replace("\n", "\r\n"), :text).status() == 201
    expect rig.manager.delete("{rig.path}/logs/{id}").status() == 204
    expect rig.throttled(monday) == 4m
    expect rig.try_upload(log).status() == 201
    expect rig.throttled(monday) == 4m

    rig.upload([(at("00:00"), 95), (at("00:04"), 85), (at("00:07"), 20)])
    expect rig.throttled(monday) == 7m
  })
}

test "only the kept parts of earlier logs keep an interval out" {
  with_server(() => {
    rig = add_rig(sign_up("ann"))
    rig.upload([(at("00:20"), 95), (at("00:22"), 95)])

    // Its first interval overlaps that log, so all 30 minutes of it are left out.
    rig.upload([(at("00:00"), 95), (at("00:30"), 95), (at("00:31"), 95)])
    expect rig.throttled(monday) == 3m

    // This one overlaps only what was left out, so it counts.
    rig.upload([(at("00:05"), 95), (at("00:09"), 95)])
    expect rig.throttled(monday) == 7m

    // This one overlaps the second log's last minute, which was kept.
    rig.upload([(at("00:28"), 95), (at("01:00"), 95)])
    expect rig.throttled(monday) == 7m
  })
}

test "the state carries over a long gap, which counts nothing until a late log fills it" {
  with_server(() => {
    rig = add_rig(sign_up("ann"))
    rig.upload([(at("00:00"), 95), (at("00:01"), 95)])
    rig.upload([(at("01:40"), 85), (at("01:42"), 85)])
    expect rig.throttled(monday) == 3m

    // The host cooled down in between, so at 85 it was never throttled again.
    rig.upload([(at("00:02"), 70), (at("01:39"), 70)])
    expect rig.throttled(monday) == 2m
  })
}

test "logs that arrive together are each counted once" {
  with_server(() => {
    rig = add_rig(sign_up("ann"))
    logs: List<Readings> = [
      [(at("00:00"), 95), (at("00:02"), 85)],
      [(at("00:00"), 95), (at("00:02"), 85)],
      [(at("00:03"), 85), (at("00:05"), 85)],
      [(at("00:02"), 85), (at("00:03"), 85), (at("00:05"), 85)],
    ]
    statuses =
      simulate(only: [], () => tasks.map_index(logs.size, i => rig.try_upload(logs[i]).status()))
    expect statuses.sorted() == [200, 201, 201, 201]
    expect rig.throttled(monday) == 5m
  })
}
