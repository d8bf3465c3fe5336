import tasks
import time { Date }
import server/scenarios {
  Checkpoint, becomes_true, checkpoint, close, kill, set_disk_fault, set_peer, start, stored_rows,
  wait,
}
import ./relay { answer_with, greet, rig_with_mail, take_mail_for, take_text }
import ./scenes { Rig, Setup, add_rig, at, december, hot_log, log_in, monday, sign_up, with_server }

with scenarios

const copied = Setup { copy_email: "lab@example.com" }

fn set(rig: Rig, field: Str, value: Str?) {
  quoted = value.map(text => "\"{text}\"") else "null"
  expect rig.manager.patch(rig.path, "\{\"{field}\":{quoted}}").status() == 200
}

// Waits out every retry, and returns the address of each mail that the relay has taken, in order.
fn mailed(since: Checkpoint) -> List<Text> {
  wait(30m, jumps: 10)
  expect stored_rows("copies").is_empty()
  since.outgoing_calls("MAIL").map(call => call.text.words().get(1) else "nobody")
}

const bo_and_lab: List<Text> = ["bo@example.com", "lab@example.com"]

// Expects one mail about this day for Bo, and one for the lab that says the same. Returns its text.
fn expect_mail_and_copy(since: Checkpoint, day: Date) -> Text {
  expect mailed(since) == bo_and_lab
  [owners, labs] = since.outgoing_calls("MAIL") else panic("there are two")
  expect owners.header("subject") == "rig-7 is over its throttle budget for {day}"
  expect labs.header("subject") == owners.header("subject")
  text = scenarios.last_as_reply([owners]).body
  expect scenarios.last_as_reply([labs]).body == text

  // A mailbox that gets both would hide the second if it had the same id.
  expect labs.header("message-id") != owners.header("message-id")
  text
}

test "the copy address gets what the owner does" {
  with_server(() => {
    (rig, since) = (add_rig(sign_up("ann"), copied), checkpoint())
    rig.upload(hot_log())
    expect expect_mail_and_copy(since, monday).contains("throttled for 15m0s")
    expect rig.mail_status(monday) == "sent"
  })
}

test "each period that passes its budget brings one copy" {
  with_server(() => {
    (rig, since) = (add_rig(sign_up("ann"), copied), checkpoint())
    rig.upload([(at("09:00"), 95), (at("09:10"), 60)])
    expect mailed(since) == []
    rig.upload([(at("12:00"), 95), (at("12:01"), 60)])
    expect expect_mail_and_copy(since, monday).contains("11m0s")

    later = checkpoint()
    rig.upload([(at("15:00"), 95), (at("15:30"), 60)])
    rig.upload(hot_log(december(8)))
    _ = expect_mail_and_copy(later, december(8))
  })
}

test "an address that's set or changed later brings no copy of a mail that has gone out" {
  with_server(() => {
    (rig, since) = (add_rig(sign_up("ann")), checkpoint())
    rig.upload(hot_log())
    expect becomes_true(10s, () => rig.mail_status(monday) == "sent")
    set(rig, "copy_email", "lab@example.com")
    expect mailed(since) == ["bo@example.com"]

    later = checkpoint()
    rig.upload(hot_log(december(8)))
    _ = expect_mail_and_copy(later, december(8))
    set(rig, "copy_email", "cy@example.com")
    expect mailed(later) == bo_and_lab
  })
}

test "an address that was removed gets no copy" {
  with_server(() => {
    (rig, since) = (add_rig(sign_up("ann"), copied), checkpoint())
    set(rig, "copy_email", none)
    rig.upload(hot_log())
    expect mailed(since) == ["bo@example.com"]
  })
}

test "a copy that waits for the relay follows the address, and goes with its host" {
  with_server(() => {
    (rig, since) = (add_rig(sign_up("ann"), copied), checkpoint())
    set_peer("smtp", :down)
    rig.upload(hot_log())
    wait(1m)
    set(rig, "copy_email", "cy@example.com")
    is_deleted = each(false, true)
    if is_deleted { expect rig.manager.delete(rig.path).status() == 204 }

    set_peer("smtp", :ok)
    expect mailed(since) == if is_deleted { [] } else { ["bo@example.com", "cy@example.com"] }
  })
}

test "an owner who is the copy address too is mailed once" {
  with_server(() => {
    rig = add_rig(sign_up("ann"), Setup { copy_email: each("bo@example.com", "Bo@EXAMPLE.com") })
    since = checkpoint()
    rig.upload(hot_log())
    expect mailed(since) == ["bo@example.com"]
  })
}

// Has the relay take the owner's mail, which leaves its copy to be sent.
fn rig_with_copy() -> Rig {
  rig = rig_with_mail(copied)
  take_mail_for("bo@example.com")
  answer_with("250 taken")
  rig
}

// Has the server use a relay that takes everything, and returns who is mailed from then on.
fn mailed_after_restart() -> List<Text> {
  since = checkpoint()
  kill()
  start(["LOCAL_SMTP="])
  mailed(since)
}

test "a copy has the owner's words, even if the host is renamed or its total grows" {
  with_server(() => {
    (rig, since) = (add_rig(sign_up("ann"), copied), checkpoint())
    set_peer("smtp", :slow(5s))
    rig.upload(hot_log())
    expect becomes_true(2s, () => rig.mail_status(monday) == "unconfirmed")
    set(rig, "name", "rig-8")
    rig.upload([(at("12:00"), 95), (at("13:00"), 60)])
    expect expect_mail_and_copy(since, monday).starts_with("rig-7 has been throttled for 15m")
  })
}

test "a mail brings a copy only if there's an address for one at its last line" {
  with_server(() => {
    rig = rig_with_mail(Setup { copy_email: each(none, some("bo@example.com")) })
    is_early = each(false, true)
    _ = greet()
    if is_early { set(rig, "copy_email", "lab@example.com") }
    expect take_text()
    set(rig, "copy_email", "lab@example.com")
    answer_with("250 taken")
    expect mailed_after_restart() == if is_early { ["lab@example.com"] } else { [] }
  })
}

test "a copy goes to the new address, if that changes before the relay has it" {
  with_server(() => {
    rig = rig_with_copy()
    expect greet().contains("RCPT TO:<lab@example.com>")
    set(rig, "copy_email", "cy@example.com")
    expect not take_text()
    close("relay")
    expect mailed_after_restart() == ["cy@example.com"]
  })
}

test "a copy is withheld if its address, its host or its manager goes before the relay has it" {
  with_server(() => {
    rig = rig_with_copy()
    _ = greet()
    match each(none, some(rig.path), some("/me")) {
      none => set(rig, "copy_email", none)
      some(path) => expect rig.manager.delete(path).status() == 204
    }

    expect not take_text()
    close("relay")
    expect mailed_after_restart() == []
  })
}

test "an owner who was mailed gets no copy, whoever is the owner by then" {
  with_server(() => {
    rig = rig_with_copy()
    set(rig, "owner_email", each("bo@example.com", "lab@example.com"))
    set(rig, "copy_email", "BO@example.com")
    expect mailed_after_restart() == []
  })
}

test "a mail that failed brings no copy until it's tried again, so a new owner isn't mailed twice" {
  with_server(() => {
    rig = rig_with_mail(copied)
    for answer in ["451 4.3.0 try later", "552 5.3.4 too big"] {
      take_mail_for("bo@example.com")
      answer_with(answer)
    }

    expect mailed_after_restart() == [] and rig.mail_status(monday) == "failed"

    since = checkpoint()
    (owner, expected) =
      each(("bo@example.com", bo_and_lab), ("lab@example.com", ["lab@example.com"]))
    set(rig, "owner_email", owner)
    expect rig.retry_mail(monday) == 202
    expect mailed(since) == expected
  })
}

test "a mail that the relay may have taken brings its copy" {
  with_server(() => {
    rig = rig_with_mail(copied)
    take_mail_for("bo@example.com")
    if each(false, true) {
      close("relay")
      wait(1s)
    }

    expect mailed_after_restart() == ["lab@example.com"]
      and rig.mail_status(monday) == "unconfirmed"
  })
}

test "a copy is tried again if it's put off, and is dropped if it's refused or may have gone" {
  with_server(() => {
    (rig, since) = (rig_with_copy(), checkpoint())
    shown = rig.period(monday).body
    take_mail_for("lab@example.com")
    ending = each("put off", "refused", "hung up", "killed")
    match ending {
      "put off" => answer_with("451 4.3.0 try later")
      "refused" => answer_with("552 5.3.4 too big")
      "hung up" => answer_with("")
      else => {}
    }

    expect mailed_after_restart() == if ending == "put off" { ["lab@example.com"] } else { [] }
    expect since.was_logged("copy dropped") == (ending != "put off")
    expect rig.mail_status(monday) == "sent" and rig.period(monday).body == shown
    expect rig.retry_mail(monday) == 409
  })
}

test "a copy waits out a failing disk" {
  with_server(() => {
    _ = rig_with_copy()
    _ = greet()
    set_disk_fault(:error)
    expect not take_text()
    close("relay")
    wait(1m)
    set_disk_fault(:ok)
    expect mailed_after_restart() == ["lab@example.com"]
  })
}

test "a copy is dropped after 30 days of tries" {
  set_time_limit(2m)
  with_server(() => {
    var rig = rig_with_copy()
    since = checkpoint()
    kill()
    set_peer("smtp", :status(451))
    start(["LOCAL_SMTP="])
    wait(24h * 30 - 1h, jumps: 10)
    expect stored_rows("copies").size == 1 and not since.was_logged("copy dropped")

    wait(2h, jumps: 10)
    rig.manager = log_in("ann")
    expect stored_rows("copies").is_empty() and since.was_logged("copy dropped")
    expect rig.mail_status(monday) == "sent"
  })
}

test "copies that are stuck hold up no owner's mail" {
  with_server(() => {
    // A queue tries eight jobs at a time.
    rig = rig_with_mail(copied)
    for n in 1..=8 {
      take_mail_for("bo@example.com")
      answer_with("250 taken")
      expect greet("stuck {n}").contains("RCPT TO:<lab@example.com>")
      if n < 8 { rig.upload(hot_log(december(7 + n))) }
    }

    other = add_rig(rig.manager)
    uploaded_at = checkpoint().at
    other.upload(hot_log())
    take_mail_for("bo@example.com")
    answer_with("250 taken")
    expect other.mail_status(monday) == "sent" and checkpoint().at - uploaded_at < 3_000
  })
}

test "hosts that pass their budgets together have only their own copies sent to their addresses" {
  with_server(() => {
    (managers, since) = ([sign_up("ann"), sign_up("cy")], checkpoint())
    _ = tasks.map_index(6, i => {
      copy_email: Text? = if i < 4 { "lab{i}@example.com" } else { none }
      rig = add_rig(managers[i % 2], Setup { copy_email })
      set(rig, "name", "rig-{i}")
      rig.upload(hot_log())
    })

    expect mailed(since).size == 10 and since.outgoing_calls("MAIL bo@example.com").size == 6
    for i in 0..4 {
      expect since.outgoing_calls("MAIL lab{i}@example.com").map(call => call.header("subject"))
        == ["rig-{i} is over its throttle budget for 2026-12-07"]
    }
  })
}

test "whatever fails, nobody is mailed twice, and a copy that's lost is logged" {
  set_time_limit(5m)
  with_server(() => {
    (rig, since) = (add_rig(sign_up("ann"), copied), checkpoint())
    simulate(() => {
      _ = rig.try_upload(hot_log())
      wait(2s)
    })

    expect rig.try_upload(hot_log()).status() is 200 | 201
    addresses = mailed(since)
    (mails, copies) = (
      addresses.count(it => it == "bo@example.com"),
      addresses.count(it => it == "lab@example.com"),
    )
    expect (rig.mail_status(monday), mails) is ("sent", 1) | ("unconfirmed", 0 | 1)
    expect copies == 1 or (copies == 0 and since.was_logged("copy dropped"))
    expect addresses.size == mails + copies
  })
}
