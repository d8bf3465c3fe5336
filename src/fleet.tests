import server/scenarios { Reply, TestClient, kill, start, wait }
import ./scenes { Rig, Setup, add_rig, at, december, monday, sign_up, with_server }

with scenarios

// Adds six hosts, of which all but the first are throttled for 900 s of the 3,600 that they report.
fn add_fleet(manager: TestClient) -> Map<Text, Rig> {
  var rigs = Map<Text, Rig>()
  for (name, period, budget_seconds) in [
    ("idle", "day", 600),
    ("roomy", "day", 9_000),
    ("even", "day", 900),
    ("weekly", "week", 600),
    ("tight", "day", 300),
    ("zero", "day", 0),
  ] {
    rig = add_rig(manager, Setup { name, period, budget_seconds, max_gap_seconds: 3_600 })
    if name != "idle" {
      rig.upload([(at("09:00"), 95), (at("09:15"), 60), (at("10:00"), 60)])
    }

    rigs[name] = rig
  }

  wait(1m)
  rigs
}

// Returns one field of each row, with spaces between them.
fn column(page: Reply, field: Str) -> Text {
  List.filled_by(page.int_at("items.size"), i => page.text_at("items.{i}.{field}")).join(" ")
}

const mondays_fleet = "/fleet?day={monday}"

test "the fleet lists each host's period, by status and then by the share of its budget" {
  with_server(() => {
    ann = sign_up("ann")
    rigs = add_fleet(ann)
    fleet = ann.get(mondays_fleet)
    expect column(fleet, "name") == "zero tight weekly idle even roomy"
    expect column(fleet, "status") == "over over over silent within within"
    expect fleet.json_at("next") == "null"

    // A row is its host's own period, with a few fields around it.
    for i, name in column(fleet, "name").words().list() {
      rig = rigs.get(name) else panic("that's one of the hosts")
      (period, last_sample) = if name == "idle" {
        times = `"throttled_seconds":0,"observed_seconds":0,"budget_seconds":600`
        ("\"start\":\"{at("00:00")}\",\"end\":\"{at("00:00", december(8))}\",{times}", "")
      } else {
        shown = rig.get("/periods").json_at("items.0")
        expect rig.times(monday) == (900, 3_600) and shown.contains("alert") == (i < 3)
        (copy shown.trim_prefix("\{").trim_suffix("}"), "\"last_sample\":\"{at("10:00")}\",")
      }

      host = "\"host_id\":\"{rig.get("").text_at("id")}\",\"name\":\"{name}\""
      expect fleet.json_at("items.{i}").starts_with("\{{host},{period},{last_sample}\"status\":")
    }
  })
}

test "the fleet comes a page at a time, and a change to one host doesn't disturb the others" {
  with_server(() => {
    ann = sign_up("ann")
    rigs = add_fleet(ann)
    first = ann.get("{mondays_fleet}&limit=2")
    after_first = "from={first.text_at("next")}&limit=2"
    second = ann.get("{mondays_fleet}&{after_first}")
    third = ann.get("{mondays_fleet}&limit=2&from={second.text_at("next")}")
    expect [first, second, third].map(page => column(page, "name"))
      == ["zero tight", "weekly idle", "even roomy"]
    expect third.json_at("next") == "null"

    // A cursor that isn't this list's gets the first page.
    expect ann.get("{mondays_fleet}&limit=2&from=nonsense").body == first.body
    expect ann.get("{mondays_fleet}&limit=2&from=").body == first.body
    expect column(ann.get("/fleet?day=2026-12-08&{after_first}"), "name") == "weekly idle"

    for name in ["zero", "tight"] { _ = ann.delete(rigs.get(name)?.path else "") }

    expect ann.get("{mondays_fleet}&{after_first}").body == second.body
  })
}

test "a period that's over keeps its budget in the fleet, even if it's silent" {
  with_server(() => {
    ann = sign_up("ann")
    tight = add_fleet(ann).get("tight") else panic("that's one of the hosts")
    shown = ann.get(mondays_fleet).body
    expect ann.patch(tight.path, `{"budget_seconds":5000}`).status() == 200
    expect ann.delete("{tight.path}/logs/{tight.get("/logs").text_at("items.0.id")}").status()
      == 204
    kill()
    start([])
    expect ann.get(mondays_fleet).body == shown

    tuesday = ann.get("/fleet?day=2026-12-08")
    expect column(tuesday, "name") == "weekly idle roomy even tight zero"
    expect column(tuesday, "status") == "over silent silent silent silent silent"
    expect tuesday.int_at("items.4.budget_seconds") == 300
    expect ann.get("/fleet").int_at("items.4.budget_seconds") == 5_000
    expect tuesday.text_at("items.4.last_sample") == "{at("10:00")}"
  })
}

test "a host whose total fell back is within its budget, and one with a lone sample is silent" {
  with_server(() => {
    ann = sign_up("ann")
    (cooled, sparse) =
      (add_rig(ann, Setup { max_gap_seconds: 900 }), add_rig(ann, Setup { max_gap_seconds: 900 }))
    cooled.upload([(at("09:00"), 95), (at("09:01"), 95), (at("12:00"), 85), (at("12:15"), 85)])
    cooled.upload([(at("10:00"), 60), (at("10:01"), 60)])
    sparse.upload([(at("09:00"), 95), (at("09:00", december(9)), 95)])
    wait(1m)
    fleet = ann.get(mondays_fleet)
    expect column(fleet, "status") == "silent within"
    expect column(fleet, "last_sample") == "{at("09:00", december(9))} {at("12:15")}"
    expect fleet.text_at("items.1.alert.mail") == "sent"
  })
}

test "a fleet is its own manager's, on a day from 1970 through tomorrow" {
  with_server(() => {
    (ann, bo) = (sign_up("ann"), sign_up("bo"))
    rig = add_rig(ann)
    _ = add_rig(ann, Setup { period: "week" })
    expect bo.get(mondays_fleet).body == `{"items":[],"next":null}`
    expect rig.host.get(mondays_fleet).status() == 401

    // Today is 2027-03-01.
    expect ann.get("/fleet").text_at("items.0.start") == "2027-03-01T00:00:00.000Z"
    for day in ["1970-01-01", "2027-03-02"] { expect ann.get("/fleet?day={day}").status() == 200 }

    for day in ["2026-13-01", "1969-12-31", "9999-12-31", "2027-03-03", "2026-12-7", "today", ""] {
      expect ann.get("/fleet?day={day}").status() == 400
    }

    for limit in [0, 201] { expect ann.get("/fleet?limit={limit}").status() == 400 }
  })
}
