import server/scenarios { Checkpoint, becomes_true, checkpoint, set_peer, stored_rows, wait }
import ./scenes { Rig, add_rig_7, at, sign_up, with_server }

with scenarios

// That's 900 s throttled, on a day in December 2026.
fn send_hot_log(rig: Rig, day: Int = 7) {
  rig.send([(at("09:00", day), 95), (at("09:15", day), 60)])
}

fn mail_status(rig: Rig) -> Text { rig.get("/periods/2026-12-07").text_at("alert.mail") }

fn set(rig: Rig, field: Str, value: Str?) {
  quoted = value.map(text => "\"{text}\"") else "null"
  expect rig.manager.patch(rig.path, "\{\"{field}\":{quoted}}").status() == 200
}

// Waits out every retry, and returns the address of each mail that the relay has taken, in order.
fn mailed(since: Checkpoint) -> List<Text> {
  wait(30m, jumps: 10)
  expect stored_rows("copies").is_empty()
  since.outgoing_calls("MAIL").map(call => call.text.words().get(1) else "nobody")
}

const bo_and_lab: List<Text> = ["bo@example.com", "lab@example.com"]

// Expects one mail about this day for Bo, and one for the lab that says the same. Returns its text.
fn expect_mail_and_copy(since: Checkpoint, day: Str) -> Text {
  expect mailed(since) == bo_and_lab
  [owners, labs] = since.outgoing_calls("MAIL") else panic("there are two")
  expect owners.header("subject") == "rig-7 is over its throttle budget for {day}"
  expect labs.header("subject") == owners.header("subject")
  text = scenarios.last_as_reply([owners]).body
  expect scenarios.last_as_reply([labs]).body == text

  // A mailbox that gets both would hide the second if it had the same id.
  expect labs.header("message-id") != owners.header("message-id")
  text
}

test "the copy address gets what the owner does" {
  with_server(() => {
    (rig, since) = (add_rig_7(sign_up("ann")), checkpoint())
    send_hot_log(rig)
    expect expect_mail_and_copy(since, "2026-12-07").contains("throttled for 15m0s")
    expect mail_status(rig) == "sent"
  })
}

test "each period that passes its budget brings one copy" {
  with_server(() => {
    (rig, since) = (add_rig_7(sign_up("ann")), checkpoint())
    rig.send([(at("09:00"), 95), (at("09:10"), 60)])
    expect mailed(since) == []
    rig.send([(at("12:00"), 95), (at("12:01"), 60)])
    expect expect_mail_and_copy(since, "2026-12-07").contains("11m0s")

    later = checkpoint()
    rig.send([(at("15:00"), 95), (at("15:30"), 60)])
    send_hot_log(rig, day: 8)
    _ = expect_mail_and_copy(later, "2026-12-08")
  })
}

test "an address that's set or changed later brings no copy of a mail that has gone out" {
  with_server(() => {
    (rig, since) = (add_rig_7(sign_up("ann"), copy_email: none), checkpoint())
    send_hot_log(rig)
    expect becomes_true(10s, () => mail_status(rig) == "sent")
    set(rig, "copy_email", "lab@example.com")
    expect mailed(since) == ["bo@example.com"]

    later = checkpoint()
    send_hot_log(rig, day: 8)
    _ = expect_mail_and_copy(later, "2026-12-08")
    set(rig, "copy_email", "cy@example.com")
    expect mailed(later) == bo_and_lab
  })
}

test "an address that was removed gets no copy" {
  with_server(() => {
    (rig, since) = (add_rig_7(sign_up("ann")), checkpoint())
    set(rig, "copy_email", none)
    send_hot_log(rig)
    expect mailed(since) == ["bo@example.com"]
  })
}

test "a copy that waits for the relay follows the address, and goes with its host" {
  with_server(() => {
    (rig, since) = (add_rig_7(sign_up("ann")), checkpoint())
    set_peer("smtp", :down)
    send_hot_log(rig)
    wait(1m)
    set(rig, "copy_email", "cy@example.com")
    is_deleted = each(false, true)
    if is_deleted { expect rig.manager.delete(rig.path).status() == 204 }

    set_peer("smtp", :ok)
    expect mailed(since) == if is_deleted { [] } else { ["bo@example.com", "cy@example.com"] }
  })
}

test "an owner who is the copy address too is mailed once" {
  with_server(() => {
    rig = add_rig_7(sign_up("ann"), copy_email: each("bo@example.com", "Bo@EXAMPLE.com"))
    since = checkpoint()
    send_hot_log(rig)
    expect mailed(since) == ["bo@example.com"]
  })
}
