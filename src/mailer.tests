import tasks
import server/scenarios {
  DiskFault, becomes_true, checkpoint, close, day, kill, last_as_reply, listen_at, move_clock,
  send_sigterm, set_disk_fault, set_peer, start, wait, write,
}
import ./relay { answer_with, greet, greeting, rig_with_mail, take_mail_for, take_text }
import ./scenes {
  Readings, Rig, add_rig, at, december, hot_log, log_in, monday, sign_up, with_server,
}

with scenarios

test "the owner is mailed when a period passes its budget, and never again for that period" {
  with_server(() => {
    rig = add_rig(sign_up("ann"))
    since = checkpoint()
    rig.upload([(at("00:00"), 95), (at("00:10"), 101)])
    wait(1m)
    expect since.outgoing_calls("MAIL").is_empty()

    rig.upload([(at("00:10"), 101), (at("00:12"), 20)])
    expect becomes_true(10s, () => rig.mail_status(monday) == "sent")
    mail = last_as_reply(since.outgoing_calls("MAIL bo@example.com"))
    expect mail.header("subject") == "rig-7 is over its throttle budget for 2026-12-07"
    expect mail.contains("1. 12m0s, from 2026-12-07T00:00:00Z to 2026-12-07T00:12:00Z")

    kill()
    start([])
    expect rig.try_upload([(at("00:10"), 101), (at("00:12"), 20)]).status() == 200
    rig.upload([(at("00:20"), 95), (at("01:30"), 20)])
    wait(1m)
    expect since.outgoing_calls("MAIL").size == 1

    rig.upload([(at("00:00", december(8)), 95), (at("00:11", december(8)), 20)])
    wait(1m)
    expect since.outgoing_calls("MAIL").size == 2
  })
}

test "a total that falls back and passes the budget again brings no second mail" {
  with_server(() => {
    rig = add_rig(sign_up("ann"))
    since = checkpoint()
    rig.upload([(at("00:00"), 95), (at("00:01"), 95)])
    rig.upload([(at("01:40"), 85), (at("02:00"), 85)])
    rig.upload([(at("00:50"), 20), (at("01:00"), 20)])
    expect rig.throttled(monday) == 1m
    rig.upload([(at("03:20"), 95), (at("03:40"), 20)])
    wait(1m)
    expect since.outgoing_calls("MAIL").size == 1
  })
}

test "a mail waits out a relay that's down or says to try later" {
  with_server(() => {
    rig = add_rig(sign_up("ann"))
    set_peer("smtp", each(:down, :status(451)))
    rig.upload(hot_log())
    wait(3m)
    expect rig.mail_status(monday) == "waiting"

    kill()
    start([])
    set_peer("smtp", :ok)
    since = checkpoint()
    expect becomes_true(15m, () => rig.mail_status(monday) == "sent")
    expect since.outgoing_calls("MAIL").size == 1
  })
}

test "a mail fails after 30 days of tries, and can then be tried again" {
  set_time_limit(2m)
  with_server(() => {
    var rig = add_rig(sign_up("ann"))
    set_peer("smtp", each(:down, :status(451)))
    rig.upload(hot_log())
    wait(day * 30 - 1h, jumps: 10)
    rig.manager = log_in("ann")
    expect rig.mail_status(monday) == "waiting"

    wait(2h, jumps: 10)
    expect rig.mail_status(monday) == "failed"

    // It isn't tried again until the manager asks.
    set_peer("smtp", :ok)
    since = checkpoint()
    wait(1h, jumps: 5)
    expect since.outgoing_calls("MAIL").is_empty()
    expect rig.retry_mail(monday) == 202
    expect becomes_true(15m, () => rig.mail_status(monday) == "sent")
    expect since.outgoing_calls("MAIL").size == 1
  })
}

// Lets a mail wait for 30 days, and has `last_try` run the step in which it's tried again.
fn expect_an_outcome(last_try: fn(fn())) {
  with_server(() => {
    var rig = add_rig(sign_up("ann"))
    set_peer("smtp", :status(451))
    rig.upload(hot_log())
    wait(5s)
    set_peer("smtp", :ok)
    since = checkpoint()
    last_try(() => {
      move_clock(day * 31)
      wait(3s)
    })

    wait(30m, jumps: 10)
    rig.manager = log_in("ann")
    mails = since.outgoing_calls("MAIL").size
    expect (rig.mail_status(monday), mails) is ("sent", 1) | ("unconfirmed", 0 | 1) | ("failed", 0)
  })
}

test "whatever fails at its last try, a mail isn't left waiting or wrongly called failed" {
  set_time_limit(5m)
  expect_an_outcome(step => simulate(() => step()))
}

test "a mail whose last try is canceled isn't left waiting" {
  expect_an_outcome(step => simulate(replay: "cancel(Tls.connect, 1)", () => step()))
}

// Answers the last line of the owner's mail, which has to be shown as unconfirmed until then.
fn answer_unconfirmed(rig: Rig, answer: Str) {
  take_mail_for("bo@example.com")
  expect rig.mail_status(monday) == "unconfirmed"
  answer_with(answer)
}

test "a mail that's turned down after its last line isn't left unconfirmed" {
  with_server(() => {
    rig = rig_with_mail()
    answer_unconfirmed(rig, "451 4.3.0 try later")
    expect becomes_true(5s, () => rig.mail_status(monday) == "waiting")

    (answer, status) = each(("250 taken", "sent"), ("552 5.3.4 too big", "failed"))
    answer_unconfirmed(rig, answer)
    expect becomes_true(5s, () => rig.mail_status(monday) == status)
  })
}

test "a mail that's put off while the disk is full is sent once there's room" {
  with_server(() => {
    rig = rig_with_mail()
    _ = greet()
    expect take_text()
    set_disk_fault(:full)
    answer_with("451 4.3.0 try later")
    wait(1m)
    set_disk_fault(:ok)
    expect becomes_true(1m, () => rig.mail_status(monday) == "waiting")
    answer_unconfirmed(rig, "250 taken")
    expect becomes_true(5s, () => rig.mail_status(monday) == "sent")
  })
}

test "however the disk fails, a mail that the relay answered for isn't left unconfirmed" {
  set_time_limit(2m)
  with_server(() => {
    rig = rig_with_mail()
    fault = each(DiskFault.full, :error)
    is_early = each(false, true)
    (answer, status) = each(
      ("250 taken", "sent"),
      ("451 4.3.0 try later", "waiting"),
      ("552 5.3.4 too big", "failed"),
    )

    // The fault begins before the mail's last line or after it, and outlasts the try's time limits.
    _ = greet()
    if is_early { set_disk_fault(fault) }
    has_last_line = take_text()
    expect has_last_line == not is_early
    set_disk_fault(fault)
    answer_with(answer)
    wait(each(1m, 2h), jumps: 10)
    set_disk_fault(:ok)
    wait(2m)
    expect rig.mail_status(monday) == if has_last_line { status } else { "waiting" }

    if rig.mail_status(monday) == "waiting" {
      answer_unconfirmed(rig, "250 taken")
      expect becomes_true(5s, () => rig.mail_status(monday) == "sent")
    }
  })
}

test "a try that's waiting for the disk doesn't hold up a shutdown" {
  with_server(() => {
    _ = rig_with_mail()
    _ = greet()
    expect take_text()
    set_disk_fault(:full)
    answer_with("451 4.3.0 try later")
    wait(1m)
    asked_at = checkpoint().at
    send_sigterm()
    expect checkpoint().at - asked_at < 10_000
  })
}

test "a mail is tried again if the relay goes silent before its last line" {
  with_server(() => {
    rig = rig_with_mail()
    listen_at("silent", 2525)
    for line in greeting[..each(1..=4)] {
      expect write("silent", "{line}\r\n", 10m).any(sent => not sent.body.is_empty())
    }

    answer_unconfirmed(rig, "250 taken")
    expect becomes_true(5s, () => rig.mail_status(monday) == "sent")
  })
}

test "a mail goes to the new owner, if that changes before the relay has it" {
  with_server(() => {
    rig = rig_with_mail()
    expect greet().contains("RCPT TO:<bo@example.com>")
    expect rig.manager.patch(rig.path, `{"owner_email":"cy@example.com"}`).status() == 200
    expect not take_text()
    close("relay")

    take_mail_for("cy@example.com")
    answer_with("250 taken")
    expect becomes_true(5s, () => rig.mail_status(monday) == "sent")
  })
}

test "a mail is withheld if its host or its manager goes before the relay has it" {
  with_server(() => {
    rig = rig_with_mail()
    _ = greet()
    expect rig.manager.delete(each(rig.path, "/me")).status() == 204
    expect not take_text()
  })
}

test "a mail that the relay may have taken isn't sent again" {
  with_server(() => {
    rig = add_rig(sign_up("ann"))
    since = checkpoint()
    is_killed = each(false, true)
    set_peer("smtp", if is_killed { :slow(5s) } else { :drop })
    rig.upload(hot_log())
    wait(2s)
    if is_killed {
      kill()
      start([])
    }

    set_peer("smtp", :ok)
    wait(30m, jumps: 10)
    expect rig.mail_status(monday) == "unconfirmed" and since.outgoing_calls("MAIL").size == 1
    expect rig.retry_mail(monday) == 409
  })
}

test "a mail that was refused can be tried again at a corrected address, once" {
  with_server(() => {
    rig = add_rig(sign_up("ann"))
    set_peer("smtp", :status(550))
    rig.upload(hot_log())
    expect becomes_true(10s, () => rig.mail_status(monday) == "failed")

    set_peer("smtp", :ok)
    since = checkpoint()
    expect rig.manager.patch(rig.path, `{"owner_email":"cy@example.com"}`).status() == 200
    expect tasks.map_index(2, _ => rig.retry_mail(monday)).sorted() == [202, 409]
    expect becomes_true(10s, () => rig.mail_status(monday) == "sent")
    expect rig.retry_mail(monday) == 409
    expect since.outgoing_calls("MAIL").size == 1
      and since.outgoing_calls("MAIL cy@example.com").size == 1
  })
}

test "whatever fails, logs are counted once and the owner is mailed at most once" {
  set_time_limit(5m)
  with_server(() => {
    rig = add_rig(sign_up("ann"))
    since = checkpoint()
    logs: List<Readings> = [
      [(at("00:00"), 95), (at("00:11"), 85)],
      [(at("00:11"), 85), (at("00:25"), 20)],
    ]
    replies = simulate(() => {
      sent = tasks.map_index(2, i => rig.try_upload(logs[i]))
      wait(2s)
      sent
    })

    for i, reply in replies {
      status = rig.try_upload(logs[i]).status()
      expect status == 200 or (status == 201 and reply.end is not :status(201))
    }

    expect rig.throttled(monday) == 25m
    wait(30m, jumps: 10)
    mails = since.outgoing_calls("MAIL").size
    expect (rig.mail_status(monday) == "sent" and mails == 1)
      or (rig.mail_status(monday) == "unconfirmed" and mails <= 1)
  })
}

expect mailbox_of("Zoë@Example.com") == mailbox_of("ZOË@example.COM")
expect mailbox_of("bo@müller.de") == mailbox_of("bo@xn--mller-kva.de")
expect mailbox_of("bo+lab@example.com") != mailbox_of("bo@example.com")
