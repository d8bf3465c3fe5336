import tasks
import time { Timestamp }
import server/scenarios { Reply, anonymous, checkpoint, count_files_containing, kill, start, wait }
import ./scenes {
  Readings, Rig, Setup, add_rig, at, hot_state, log_text, mails_sent, monday, new_key, sign_up,
  with_server, with_small_histories, with_small_quota,
}

with scenarios

const hot_spell: Readings = [(at("00:00"), 95), (at("00:04"), 50)]

test "a log is kept once, under its own host, and comes back as it was sent" {
  with_server(() => {
    ann = sign_up("ann")
    (rig, other) = (add_rig(ann), add_rig(ann))
    (first, second) = (rig.try_upload(hot_spell), rig.try_upload(hot_spell))
    expect first.status() == 201 and second.status() == 200 and first.body == second.body

    kill()
    start([])
    expect rig.get("/logs").json_at("items") == "[{first.body}]"
    expect rig.get("/logs/{first.text_at("id")}").body == log_text(hot_spell)
    expect other.get("/logs").int_at("items.size") == 0
    expect other.get("/logs/{first.text_at("id")}").status() == 404
    expect other.try_upload(hot_spell).status() == 201
  })
}

test "a bad log is refused, and isn't kept" {
  with_server(() => {
    rig = add_rig(sign_up("ann"))
    reply = rig.try_upload([(at("00:00"), 95), (at("00:04"), 50), (at("00:03"), 50)])
    expect reply.status() == 400 and reply.contains("line 4: time must be later")
    expect rig.get("/logs").int_at("items.size") == 0
  })
}

test "a log may have fractions of a second, offsets, and readings from -273.15 to 1000" {
  with_server(() => {
    rig = add_rig(sign_up("ann"), Setup { states: [hot_state], max_gap_seconds: 900 })
    beginning = "time,celsius\n2026-12-07T09:00:00.250Z,1000\n2026-12-07T10:10:00.500+01:00"
    for celsius in ["-273.16", "1000.01"] {
      reply = rig.host.post("/logs", "{beginning},{celsius}\n", :text)
      expect reply.status() == 400 and reply.text_at("error") == "bad_log"
      expect reply.text_at("message").starts_with("line 3: ")
    }

    expect 1 == mails_sent(() => {
      expect rig.host.post("/logs", "{beginning},-273.15\n", :text).status() == 201
    })

    for field in ["throttled_seconds", "observed_seconds"] {
      expect rig.period(monday).json_at(field) == "600.25"
    }
  })
}

// A host is throttled from 09:00 to 10:00, and logs that in 62 lines.
fn hot_hour() -> Text {
  rows = List.filled_by(61, n => {
    "{Timestamp.of(at("09:00") + 1m * n)},{if n == 0 { 95 } else { 85 }}\n"
  })

  "time,celsius\n{rows.join("")}"
}

fn expect_missing_break(reply: Reply, line: Int) {
  expect reply.status() == 400 and reply.text_at("error") == "bad_log"
  expect reply.text_at("message").starts_with("line {line}: the line break at its end is missing")
}

test "a log that's cut off inside a number is refused, and the whole file then counts" {
  with_server(() => {
    (rig, since) = (add_rig(sign_up("ann"), Setup { max_gap_seconds: 900 }), checkpoint())
    cut_off = "{hot_hour().cut_text("09:01:00Z,8").0}09:01:00Z,8"
    expect_missing_break(rig.host.post("/logs", cut_off, :text), line: 3)
    expect rig.get("/logs").int_at("items.size") == 0 and rig.history_size() == 0

    expect rig.host.post("/logs", hot_hour(), :text).status() == 201
    wait(1m)
    expect rig.times(monday) == (3_600, 3_600) and since.outgoing_calls("MAIL").size == 1
  })
}

test "a log's last line needs all of its line break, which is LF or CRLF" {
  with_server(() => {
    rig = add_rig(sign_up("ann"), Setup { max_gap_seconds: 900 })
    log = hot_hour().replace("\n", each("\n", "\r\n"))
    for cut_off in [log.trim_end(), log.trim_suffix("\n")] {
      expect_missing_break(rig.host.post("/logs", cut_off, :text), line: 62)
    }

    expect rig.host.post("/logs", log, :text).status() == 201
  })
}

test "wherever a log is cut, the whole file then gives its total and one mail" {
  set_time_limit(2m)
  with_server(() => {
    (ann, gap, log) = (sign_up("ann"), each(none, some(900)), hot_hour())
    var rig = add_rig(ann, Setup { max_gap_seconds: gap }), since = checkpoint()
    for size in 0..=log.size {
      // A refused log changes nothing, so its host can try the next cut.
      if rig.host.post("/logs", log[..size], :text).status() == 400 { continue }

      expect rig.host.post("/logs", log, :text).status() == if size < log.size { 201 } else { 200 }
      wait(2s)
      expect rig.times(monday) == (3_600, 3_600)
      expect since.outgoing_calls("MAIL").size == 1
      rig = add_rig(ann, Setup { max_gap_seconds: gap })
      since = checkpoint()
    }
  })
}

test "only a host's key uploads, and it does nothing else" {
  with_server(() => {
    rig = add_rig(sign_up("ann"))
    for client in [anonymous(), rig.manager] {
      expect client.post("/logs", log_text(hot_spell), :text).status() == 401
    }

    expect rig.host.get(rig.path).status() == 401
    expect rig.host.post("{rig.path}/key", `{}`).status() == 401
  })
}

// slow/quota.py fills these in the built server. The tests below allow 3 logs or 1,000 bytes.
expect quota.max_files_per_owner == 100_000 and quota.max_bytes_per_owner == 1_073_741_824

// Uploads a log of this many bytes, with one throttled minute in this hour.
fn upload_sized(rig: Rig, hour: Int, bytes: Size) -> Reply {
  log = log_text([(at("00:00") + 1h * hour, 95), (at("00:01") + 1h * hour, 20)])
  rig.host.post("/logs", log.pad_end(bytes, '\n'), :text)
}

test "a host keeps no more than its quota, and a log that's refused counts for nothing" {
  with_small_quota(() => {
    ann = sign_up("ann")
    (rig, other) = (add_rig(ann), add_rig(ann))
    (sizes, refusal) = each(([100, 100, 100], 507), ([400, 500, 100], 403))
    ids = List.filled_by(3, hour => upload_sized(rig, hour, sizes[hour]).text_at("id"))
    expect upload_sized(rig, 3, 100).status() == refusal
    expect rig.throttled(monday) == 3m and rig.get("/logs").int_at("items.size") == 3

    // A log that it already has takes no room, and each host has its own.
    expect upload_sized(rig, 0, sizes[0]).status() == 200
    expect upload_sized(other, 3, 100).status() == 201

    // Neither a restart nor a new key makes room, but deleting a log does.
    kill()
    start([])
    rekeyed = Rig { ..rig, host: new_key(ann, rig.path) }
    expect upload_sized(rekeyed, 3, 100).status() == refusal
    expect ann.delete("{rig.path}/logs/{ids[2]}").status() == 204
    expect upload_sized(rekeyed, 3, 100).status() == 201
    expect rig.throttled(monday) == 4m
  })
}

test "the quota of bytes is exact" {
  with_small_quota(() => {
    rig = add_rig(sign_up("ann"))
    _ = upload_sized(rig, 0, 600)
    expect upload_sized(rig, 1, 401).status() == 403
    expect upload_sized(rig, 1, 400).status() == 201
  })
}

test "uploads that race can't pass the quota" {
  with_small_quota(() => {
    rig = add_rig(sign_up("ann"))
    statuses =
      simulate(only: [], () => tasks.map_index(5, hour => upload_sized(rig, hour, 100).status()))
    expect statuses.sorted() == [201, 201, 201, 507, 507]
    expect rig.throttled(monday) == 3m
  })
}

// A piece of this many samples, which begins in this hour and is throttled at every other minute.
fn flapping(hour: Int, count: Size) -> Readings {
  List.filled_by(count, i => (at("00:00") + 1h * hour + 1m * i, if i % 2 == 0 { 95 } else { 20 }))
}

fn is_history_full(reply: Reply) -> Bool {
  reply.status() == 507
    and reply.text_at("error") == "history_full"
    and reply.text_at("message")
      == "this log would take the host's history_size over the limit of 3,000,000"
}

test "a log that a history has no room for leaves no file, total, alert or mail" {
  with_small_histories(() => {
    ann = sign_up("ann")
    (rig, other) = (add_rig(ann), add_rig(ann))
    rig.upload(flapping(0, 10))
    (shown, since) = (["", "/logs", "/periods"].map(path => rig.get(path).body), checkpoint())

    // This is one sample too many, and would pass the budget.
    expect is_history_full(rig.try_upload([(at("01:00"), 95), (at("01:30"), 20)] + flapping(2, 9)))
    wait(1m)
    expect ["", "/logs", "/periods"].map(path => rig.get(path).body) == shown
    expect count_files_containing("time,celsius") == 1 and since.outgoing_calls("MAIL").is_empty()
    expect since.log_lines()
      .any(line => line.contains("history is full") and line.contains(rig.get("").text_at("id")))

    // Each host has its own limit, and may reach it exactly.
    expect other.try_upload(flapping(1, 30)).status() == 201 and other.history_size() == 40
    expect rig.try_upload(flapping(1, 10)).status() == 201 and rig.history_size() == 40
  })
}

test "a full history takes only logs that add nothing, and deleting logs frees none of it" {
  with_small_histories(() => {
    rig = add_rig(sign_up("ann"))
    log_id = rig.try_upload(flapping(0, 30)).text_at("id")
    expect rig.try_upload(flapping(0, 30)).status() == 200
    expect rig.try_upload(flapping(0, 2)).status() == 201
    expect is_history_full(rig.try_upload(flapping(1, 2)))

    expect rig.manager.delete("{rig.path}/logs/{log_id}").status() == 204
    kill()
    start([])
    expect is_history_full(rig.try_upload(flapping(1, 2))) and rig.history_size() == 40
  })
}

test "uploads that race can't take a history over its limit" {
  with_small_histories(() => {
    rig = add_rig(sign_up("ann"))
    replies =
      simulate(only: [], () => tasks.map_index(5, hour => rig.try_upload(flapping(hour, 2))))
    expect replies.count(reply => reply.status() == 201) == 3
    expect replies.count(is_history_full) == 2
    expect rig.history_size() == 36 and rig.throttled(monday) == 3m
  })
}
