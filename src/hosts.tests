import server/scenarios { kill, start }
import ./scenes { Setup, add_rig, at, host_json, sign_up, with_server }

with scenarios

test "hosts are listed a page at a time" {
  with_server(() => {
    ann = sign_up("ann")
    (first, second) = (
      ann.post("/hosts", host_json(ann)),
      ann.post("/hosts", host_json(ann, Setup { period: "week" })),
    )
    page = ann.get("/hosts?limit=1")
    expect page.json_at("items") == "[{first.body}]"
    expect ann.get("/hosts?from={page.text_at("next")}").json_at("items") == "[{second.body}]"
    expect ann.get("/hosts/{second.text_at("id")}").text_at("period") == "week"
  })
}

test "wherever a host is shown, it has the size of its own history" {
  with_server(() => {
    ann = sign_up("ann")
    rig = add_rig(ann)
    expect rig.history_size() == 0

    // The first piece has three samples, and the second keeps three of its five.
    log_id = rig.try_upload([(at("00:00"), 95), (at("00:01"), 20), (at("00:02"), 95)]).text_at("id")
    rig.upload(List.filled_by(5, i => (at("00:10") + 1m * i, 20)))
    expect ann.post("/hosts", host_json(ann)).int_at("history_size") == 0
    expect rig.history_size() == 26
    expect ann.patch(rig.path, `{"name":"renamed"}`).int_at("history_size") == 26
    listed = ann.get("/hosts")
    expect listed.int_at("items.0.history_size") == 26
      and listed.int_at("items.1.history_size") == 0

    expect ann.delete("{rig.path}/logs/{log_id}").status() == 204
    kill()
    start([])
    expect rig.history_size() == 26
  })
}

test "a host needs its manager's model, an address, a known period and a budget" {
  with_server(() => {
    (ann, bo) = (sign_up("ann"), sign_up("bo"))
    host = host_json(ann)
    expect bo.post("/hosts", host).status() == 400
    for (good, bad) in [
      ("@", " at "),
      (".com", `.com\r\nBcc: a@b.c`),
      ("day", "year"),
      ("rig-7", `rig\n7`),
      (":600", ":-1"),
    ] {
      expect ann.post("/hosts", host.replace(good, bad)).status() == 400
    }

    expect ann.post("/hosts", host).status() == 201
  })
}

test "a host may be given a gap of a second to a day, which can't change" {
  with_server(() => {
    ann = sign_up("ann")
    host = host_json(ann)
    for (gap, status) in [("1", 201), ("86400", 201), ("0", 400), ("86401", 400), ("1.5", 400)] {
      reply = ann.post("/hosts", host.replace("}", ",\"max_gap_seconds\":{gap}}"))
      expect reply.status() == status
      if status == 201 { expect reply.json_at("max_gap_seconds") == gap }
    }

    given_null = ann.post("/hosts", host.replace("}", `,"max_gap_seconds":null}`))
    expect given_null.status() == 201 and not given_null.contains("max_gap_seconds")

    expect ann.get("/hosts").int_at("items.1.max_gap_seconds") == 86_400
    (with_gap, without) = (add_rig(ann, Setup { max_gap_seconds: 900 }), add_rig(ann))
    for rig in [with_gap, without] {
      shown = rig.get("").body
      for gap in ["900", "60", "null"] {
        expect ann.patch(rig.path, "\{\"name\":\"new\",\"max_gap_seconds\":{gap}}").status() == 400
      }

      expect rig.get("").body == shown
    }

    expect ann.patch(with_gap.path, `{"name":"new"}`).int_at("max_gap_seconds") == 900
    expect not without.get("").contains("max_gap_seconds")
  })
}

const copied = Setup { copy_email: "lab@example.com" }

test "a host is shown with its copy address, if it has one" {
  with_server(() => {
    ann = sign_up("ann")
    added = ann.post("/hosts", host_json(ann, copied))
    expect added.status() == 201 and added.text_at("copy_email") == "lab@example.com"
    expect ann.get("/hosts/{added.text_at("id")}").body == added.body

    left_out = ann.post("/hosts", host_json(ann))
    given_null = ann.post("/hosts", host_json(ann, copied).replace(`"lab@example.com"`, "null"))
    for reply in [left_out, given_null] {
      expect reply.status() == 201 and not reply.contains("copy_email")
    }

    expect ann.get("/hosts").json_at("items") == "[{added.body},{left_out.body},{given_null.body}]"
  })
}

test "a copy address stays until a change gives another, or null" {
  with_server(() => {
    ann = sign_up("ann")
    rig = add_rig(ann, copied)
    expect ann.patch(rig.path, `{"name":"rig-8"}`).status() == 200
    kill()
    start([])
    expect rig.get("").text_at("copy_email") == "lab@example.com"

    removed = ann.patch(rig.path, `{"copy_email":null}`)
    expect removed.status() == 200 and not removed.contains("copy_email")
    expect rig.get("").body == removed.body

    for address in ["cy@example.com", "zoë@example.com"] {
      expect ann.patch(rig.path, "\{\"copy_email\":\"{address}\"}").status() == 200
      expect rig.get("").text_at("copy_email") == address
    }
  })
}

test "a copy address is one email address, which only the host's manager can set" {
  with_server(() => {
    ann = sign_up("ann")
    (rig, host) = (add_rig(ann, copied), host_json(ann, copied))
    shown = ann.get("/hosts").body
    for bad in [
      `""`,
      `"lab"`,
      `"lab@example.com, cy@example.com"`,
      `["lab@example.com"]`,
      `"lab@example.com\r\nBcc: cy@example.com"`,
      `{}`,
      `false`,
    ] {
      expect ann.post("/hosts", host.replace(`"lab@example.com"`, bad)).status() == 400
      expect ann.patch(rig.path, "\{\"name\":\"rig-8\",\"copy_email\":{bad}}").status() == 400
    }

    expect sign_up("cy").patch(rig.path, `{"copy_email":"cy@example.com"}`).status() == 404
    expect rig.host.patch(rig.path, `{"copy_email":"cy@example.com"}`).status() == 401
    expect ann.get("/hosts").body == shown
  })
}
