import tasks
import time { Date }
import server/scenarios {
  Checkpoint, becomes_true, checkpoint, close, kill, set_disk_fault, set_peer, start, stored_rows,
  wait,
}
import ./relay { answer_with, greet, take_text }
import ./scenes { Rig, Setup, add_rig, at, december, log_in, monday, sign_up, with_server }

with scenarios

const copied = Setup { copy_email: "lab@example.com" }

// That's 900 s throttled.
fn send_hot_log(rig: Rig, day: Date = monday) {
  rig.upload([(at("09:00", day), 95), (at("09:15", day), 60)])
}

fn mail_status(rig: Rig) -> Text { rig.period(monday).text_at("alert.mail") }

fn set(rig: Rig, field: Str, value: Str?) {
  quoted = value.map(text => "\"{text}\"") else "null"
  expect rig.manager.patch(rig.path, "\{\"{field}\":{quoted}}").status() == 200
}

// Waits out every retry, and returns the address of each mail that the relay has taken, in order.
fn mailed(since: Checkpoint) -> List<Text> {
  wait(30m, jumps: 10)
  expect stored_rows("copies").is_empty()
  since.outgoing_calls("MAIL").map(call => call.text.words().get(1) else "nobody")
}

const bo_and_lab: List<Text> = ["bo@example.com", "lab@example.com"]

// Expects one mail about this day for Bo, and one for the lab that says the same. Returns its text.
fn expect_mail_and_copy(since: Checkpoint, day: Date) -> Text {
  expect mailed(since) == bo_and_lab
  [owners, labs] = since.outgoing_calls("MAIL") else panic("there are two")
  expect owners.header("subject") == "rig-7 is over its throttle budget for {day}"
  expect labs.header("subject") == owners.header("subject")
  text = scenarios.last_as_reply([owners]).body
  expect scenarios.last_as_reply([labs]).body == text

  // A mailbox that gets both would hide the second if it had the same id.
  expect labs.header("message-id") != owners.header("message-id")
  text
}

test "the copy address gets what the owner does" {
  with_server(() => {
    (rig, since) = (add_rig(sign_up("ann"), copied), checkpoint())
    send_hot_log(rig)
    expect expect_mail_and_copy(since, monday).contains("throttled for 15m0s")
    expect mail_status(rig) == "sent"
  })
}

test "each period that passes its budget brings one copy" {
  with_server(() => {
    (rig, since) = (add_rig(sign_up("ann"), copied), checkpoint())
    rig.upload([(at("09:00"), 95), (at("09:10"), 60)])
    expect mailed(since) == []
    rig.upload([(at("12:00"), 95), (at("12:01"), 60)])
    expect expect_mail_and_copy(since, monday).contains("11m0s")

    later = checkpoint()
    rig.upload([(at("15:00"), 95), (at("15:30"), 60)])
    send_hot_log(rig, december(8))
    _ = expect_mail_and_copy(later, december(8))
  })
}

test "an address that's set or changed later brings no copy of a mail that has gone out" {
  with_server(() => {
    (rig, since) = (add_rig(sign_up("ann")), checkpoint())
    send_hot_log(rig)
    expect becomes_true(10s, () => mail_status(rig) == "sent")
    set(rig, "copy_email", "lab@example.com")
    expect mailed(since) == ["bo@example.com"]

    later = checkpoint()
    send_hot_log(rig, december(8))
    _ = expect_mail_and_copy(later, december(8))
    set(rig, "copy_email", "cy@example.com")
    expect mailed(later) == bo_and_lab
  })
}

test "an address that was removed gets no copy" {
  with_server(() => {
    (rig, since) = (add_rig(sign_up("ann"), copied), checkpoint())
    set(rig, "copy_email", none)
    send_hot_log(rig)
    expect mailed(since) == ["bo@example.com"]
  })
}

test "a copy that waits for the relay follows the address, and goes with its host" {
  with_server(() => {
    (rig, since) = (add_rig(sign_up("ann"), copied), checkpoint())
    set_peer("smtp", :down)
    send_hot_log(rig)
    wait(1m)
    set(rig, "copy_email", "cy@example.com")
    is_deleted = each(false, true)
    if is_deleted { expect rig.manager.delete(rig.path).status() == 204 }

    set_peer("smtp", :ok)
    expect mailed(since) == if is_deleted { [] } else { ["bo@example.com", "cy@example.com"] }
  })
}

test "an owner who is the copy address too is mailed once" {
  with_server(() => {
    rig = add_rig(sign_up("ann"), Setup { copy_email: each("bo@example.com", "Bo@EXAMPLE.com") })
    since = checkpoint()
    send_hot_log(rig)
    expect mailed(since) == ["bo@example.com"]
  })
}

// Has the server use a relay that the test plays, and gives it a mail to send.
fn rig_with_mail(copy_email: Text? = "lab@example.com") -> Rig {
  start(["LOCAL_SMTP=127.0.0.1:2525"])
  rig = add_rig(sign_up("ann"), Setup { copy_email })
  send_hot_log(rig)
  rig
}

// Plays a relay that takes the next mail up to its last line. It has to be for this address.
fn take_mail_for(address: Str) {
  expect greet().contains("RCPT TO:<{address}>") and take_text()
}

fn rig_with_copy() -> Rig {
  rig = rig_with_mail()
  take_mail_for("bo@example.com")
  answer_with("250 taken")
  rig
}

// Has the server use a relay that takes everything, and returns who is mailed from then on.
fn mailed_after_restart() -> List<Text> {
  since = checkpoint()
  kill()
  start(["LOCAL_SMTP="])
  mailed(since)
}

test "a copy has the owner's words, even if the host is renamed or its total grows" {
  with_server(() => {
    (rig, since) = (add_rig(sign_up("ann"), copied), checkpoint())
    set_peer("smtp", :slow(5s))
    send_hot_log(rig)
    expect becomes_true(2s, () => mail_status(rig) == "unconfirmed")
    set(rig, "name", "rig-8")
    rig.upload([(at("12:00"), 95), (at("13:00"), 60)])
    expect expect_mail_and_copy(since, monday).starts_with("rig-7 has been throttled for 15m")
  })
}

test "a mail brings a copy only if there's an address for one at its last line" {
  with_server(() => {
    rig = rig_with_mail(copy_email: each(none, some("bo@example.com")))
    is_early = each(false, true)
    _ = greet()
    if is_early { set(rig, "copy_email", "lab@example.com") }
    expect take_text()
    set(rig, "copy_email", "lab@example.com")
    answer_with("250 taken")
    expect mailed_after_restart() == if is_early { ["lab@example.com"] } else { [] }
  })
}

test "a copy goes to the new address, if that changes before the relay has it" {
  with_server(() => {
    rig = rig_with_copy()
    expect greet().contains("RCPT TO:<lab@example.com>")
    set(rig, "copy_email", "cy@example.com")
    expect not take_text()
    close("relay")
    expect mailed_after_restart() == ["cy@example.com"]
  })
}

test "a copy is withheld if its address, its host or its manager goes before the relay has it" {
  with_server(() => {
    rig = rig_with_copy()
    _ = greet()
    match each(none, some(rig.path), some("/me")) {
      none => set(rig, "copy_email", none)
      some(path) => expect rig.manager.delete(path).status() == 204
    }

    expect not take_text()
    close("relay")
    expect mailed_after_restart() == []
  })
}

test "an owner who was mailed gets no copy, whoever is the owner by then" {
  with_server(() => {
    rig = rig_with_copy()
    set(rig, "owner_email", each("bo@example.com", "lab@example.com"))
    set(rig, "copy_email", "BO@example.com")
    expect mailed_after_restart() == []
  })
}

test "a mail that failed brings no copy until it's tried again, so a new owner isn't mailed twice" {
  with_server(() => {
    rig = rig_with_mail()
    for answer in ["451 4.3.0 try later", "552 5.3.4 too big"] {
      take_mail_for("bo@example.com")
      answer_with(answer)
    }

    expect mailed_after_restart() == [] and mail_status(rig) == "failed"

    since = checkpoint()
    (owner, expected) =
      each(("bo@example.com", bo_and_lab), ("lab@example.com", ["lab@example.com"]))
    set(rig, "owner_email", owner)
    expect rig.manager.post("{rig.path}/periods/{monday}/retry-mail", "").status() == 202
    expect mailed(since) == expected
  })
}

test "a mail that the relay may have taken brings its copy" {
  with_server(() => {
    rig = rig_with_mail()
    take_mail_for("bo@example.com")
    if each(false, true) {
      close("relay")
      wait(1s)
    }

    expect mailed_after_restart() == ["lab@example.com"] and mail_status(rig) == "unconfirmed"
  })
}

test "a copy is tried again if it's put off, and is dropped if it's refused or may have gone" {
  with_server(() => {
    (rig, since) = (rig_with_copy(), checkpoint())
    shown = rig.period(monday).body
    take_mail_for("lab@example.com")
    ending = each("put off", "refused", "hung up", "killed")
    match ending {
      "put off" => answer_with("451 4.3.0 try later")
      "refused" => answer_with("552 5.3.4 too big")
      "hung up" => answer_with("")
      else => {}
    }

    expect mailed_after_restart() == if ending == "put off" { ["lab@example.com"] } else { [] }
    expect since.was_logged("copy dropped") == (ending != "put off")
    expect mail_status(rig) == "sent" and rig.period(monday).body == shown
    expect rig.manager.post("{rig.path}/periods/{monday}/retry-mail", "").status() == 409
  })
}

test "a copy waits out a failing disk" {
  with_server(() => {
    _ = rig_with_copy()
    _ = greet()
    set_disk_fault(:error)
    expect not take_text()
    close("relay")
    wait(1m)
    set_disk_fault(:ok)
    expect mailed_after_restart() == ["lab@example.com"]
  })
}

test "a copy is dropped after 30 days of tries" {
  set_time_limit(2m)
  with_server(() => {
    var rig = rig_with_copy()
    since = checkpoint()
    kill()
    set_peer("smtp", :status(451))
    start(["LOCAL_SMTP="])
    wait(24h * 30 - 1h, jumps: 10)
    expect stored_rows("copies").size == 1 and not since.was_logged("copy dropped")

    wait(2h, jumps: 10)
    rig.manager = log_in("ann")
    expect stored_rows("copies").is_empty() and since.was_logged("copy dropped")
    expect mail_status(rig) == "sent"
  })
}

test "copies that are stuck hold up no owner's mail" {
  with_server(() => {
    // A queue tries eight jobs at a time.
    rig = rig_with_mail()
    for n in 1..=8 {
      take_mail_for("bo@example.com")
      answer_with("250 taken")
      expect greet("stuck {n}").contains("RCPT TO:<lab@example.com>")
      if n < 8 { send_hot_log(rig, december(7 + n)) }
    }

    other = add_rig(rig.manager)
    uploaded_at = checkpoint().at
    send_hot_log(other)
    take_mail_for("bo@example.com")
    answer_with("250 taken")
    expect mail_status(other) == "sent" and checkpoint().at - uploaded_at < 3_000
  })
}

test "hosts that pass their budgets together have only their own copies sent to their addresses" {
  with_server(() => {
    (managers, since) = ([sign_up("ann"), sign_up("cy")], checkpoint())
    _ = tasks.map_index(6, i => {
      copy_email: Text? = if i < 4 { "lab{i}@example.com" } else { none }
      rig = add_rig(managers[i % 2], Setup { copy_email })
      set(rig, "name", "rig-{i}")
      send_hot_log(rig)
    })

    expect mailed(since).size == 10 and since.outgoing_calls("MAIL bo@example.com").size == 6
    for i in 0..4 {
      expect since.outgoing_calls("MAIL lab{i}@example.com").map(call => call.header("subject"))
        == ["rig-{i} is over its throttle budget for 2026-12-07"]
    }
  })
}

test "whatever fails, nobody is mailed twice, and a copy that's lost is logged" {
  set_time_limit(5m)
  with_server(() => {
    (rig, since) = (add_rig(sign_up("ann"), copied), checkpoint())
    log = "time,celsius\n{at("09:00")},95\n{at("09:15")},60\n"
    simulate(() => {
      _ = rig.host.post("/logs", log, :text)
      wait(2s)
    })

    expect rig.host.post("/logs", log, :text).status() is 200 | 201
    addresses = mailed(since)
    (mails, copies) = (
      addresses.count(it => it == "bo@example.com"),
      addresses.count(it => it == "lab@example.com"),
    )
    expect (mail_status(rig), mails) is ("sent", 1) | ("unconfirmed", 0 | 1)
    expect copies == 1 or (copies == 0 and since.was_logged("copy dropped"))
    expect addresses.size == mails + copies
  })
}
