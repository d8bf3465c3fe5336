import tasks
import server/scenarios { checkpoint, last_as_reply, wait }
import ./scenes { Rig, Setup, add_rig, at, log_text, sign_up, with_server }

with scenarios

test "a period shows its total and its worst stretches" {
  with_server(() => {
    rig = add_rig(sign_up("ann"))
    _ = rig.upload([(-3, 91), (2, 101), (4, 85), (5, 79), (6, 85), (1500, 20)])
    periods = rig.get("/periods")
    expect [0, 1, 2].map(i => periods.int_at("items.{i}.throttled_seconds")) == [0, 300, 180]
    expect rig.get("/periods/2027-02-01").json_at("worst_stretches")
      == `[{"start":"2027-02-01T00:00:00.000Z","end":"2027-02-01T00:05:00.000Z","seconds":300,"hottest_state":"critical","peak_celsius":101}]`
    expect rig.get("/periods/2027-02-03").status() == 404
  })
}

// Expects one stretch of 900 s on 2026-12-07, and returns its hottest state and its peak.
fn only_stretch(rig: Rig) -> (Text, Int) {
  expect rig.stretches("2026-12-07") == [900] and rig.times("2026-12-07") == (900, 900)
  period = rig.get("/periods/2026-12-07")
  (
    period.text_at("worst_stretches.0.hottest_state"),
    period.int_at("worst_stretches.0.peak_celsius"),
  )
}

test "the period and the mail have the last reading of a host that goes off while it's throttled" {
  with_server(() => {
    (gap, later): (Int?, List<(Moment, Int)>) =
      each((none, []), (900, []), (900, [(at("17:00"), 40)]))
    (last, state, peak) = each((110, "critical", 110), (79, "hot", 92))
    (rig, since) = (add_rig(sign_up("ann"), Setup { max_gap_seconds: gap }), checkpoint())
    rig.send([(at("09:00"), 91), (at("09:10"), 92), (at("09:15"), last)] + later)
    expect only_stretch(rig) == (state, peak)

    wait(1m)
    expect last_as_reply(since.outgoing_calls("MAIL"))
      .contains("Hottest state: {state}. Peak: {peak} C.")
  })
}

test "a reading at a period's very end isn't part of it" {
  with_server(() => {
    rig = add_rig(sign_up("ann"), Setup { max_gap_seconds: each(none, some(900)) })
    rig.send([(at("23:45"), 91), (at("00:00", 8), 110)])
    expect only_stretch(rig) == ("hot", 91)
    expect rig.get("/periods/2026-12-08").status() == 404
  })
}

test "a period shows all the time in it that counts, and one with none isn't shown" {
  with_server(() => {
    ann = sign_up("ann")
    (daily, weekly) = (add_rig(ann), add_rig(ann, Setup { period: "week" }))
    for rig in [daily, weekly] {
      _ = rig.upload([(0, 95), (1, 20), (1438, 20)])
      _ = rig.upload([(1443, 20), (1444, 20)])
      _ = rig.upload([(4319, 20), (4320, 20)])
    }

    periods = daily.get("/periods")
    expect periods.int_at("items.size") == 3
    expect [0, 1, 2].map(i => periods.int_at("items.{i}.observed_seconds")) == [60, 240, 86_400]
    expect daily.get("/periods/2027-02-04").status() == 404
    expect weekly.times("2027-02-04") == (60, 86_700)
  })
}

test "the first week of 1970, which began in 1969, has its observed time" {
  with_server(() => {
    rig = add_rig(sign_up("ann"), Setup { period: "week" })
    log = "time,celsius\n1970-01-01T00:00:00Z,95\n1970-01-01T00:01:00Z,95\n"
    expect rig.host.post("/logs", log, :text).status() == 201
    expect rig.times("1970-01-01") == (60, 60)
  })
}

test "a week and a month each have one total" {
  with_server(() => {
    ann = sign_up("ann")
    for (period, total) in [("week", 3m), ("month", 7m)] {
      rig = add_rig(ann, Setup { period })
      _ = rig.upload([(0, 95), (1, 20), (10_078, 95), (10_084, 20)])
      expect rig.throttled() == total
      expect rig.get("/periods/2027-02-07").text_at("start") == "2027-02-01T00:00:00.000Z"
    }
  })
}

test "a log isn't counted again if it's resent, reworded, grown or deleted" {
  with_server(() => {
    rig = add_rig(sign_up("ann"))
    log: List<(Int, Int)> = [(0, 95), (4, 85)]
    id = rig.upload(log).text_at("id")
    expect rig.upload(log).status() == 200
    expect rig.host.post("/logs", log_text(log).replace("\n", "\r\n"), :text).status() == 201
    expect rig.manager.delete("{rig.path}/logs/{id}").status() == 204
    expect rig.throttled() == 4m
    expect rig.upload(log).status() == 201
    expect rig.throttled() == 4m

    _ = rig.upload([(0, 95), (4, 85), (7, 20)])
    expect rig.throttled() == 7m
  })
}

test "only the kept parts of earlier logs keep an interval out" {
  with_server(() => {
    rig = add_rig(sign_up("ann"))
    _ = rig.upload([(20, 95), (22, 95)])

    // Its first interval overlaps that log, so all 30 minutes of it are left out.
    _ = rig.upload([(0, 95), (30, 95), (31, 95)])
    expect rig.throttled() == 3m

    // This one overlaps only what was left out, so it counts.
    _ = rig.upload([(5, 95), (9, 95)])
    expect rig.throttled() == 7m

    // This one overlaps the second log's last minute, which was kept.
    _ = rig.upload([(28, 95), (60, 95)])
    expect rig.throttled() == 7m
  })
}

test "the state carries over a long gap, which counts nothing until a late log fills it" {
  with_server(() => {
    rig = add_rig(sign_up("ann"))
    _ = rig.upload([(0, 95), (1, 95)])
    _ = rig.upload([(100, 85), (102, 85)])
    expect rig.throttled() == 3m

    // The host cooled down in between, so at 85 it was never throttled again.
    _ = rig.upload([(2, 70), (99, 70)])
    expect rig.throttled() == 2m
  })
}

test "logs that arrive together are each counted once" {
  with_server(() => {
    rig = add_rig(sign_up("ann"))
    logs: List<List<(Int, Int)>> = [
      [(0, 95), (2, 85)],
      [(0, 95), (2, 85)],
      [(3, 85), (5, 85)],
      [(2, 85), (3, 85), (5, 85)],
    ]
    statuses =
      simulate(only: [], () => tasks.map_index(logs.size, i => rig.upload(logs[i]).status()))
    expect statuses.sorted() == [200, 201, 201, 201]
    expect rig.throttled() == 5m
  })
}
