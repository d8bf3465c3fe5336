// These tests break each rule in `State.rules` on purpose. The routes never do, so nothing else
// would notice if a rule were weakened or removed.
import ./alerts { AlertKey }
import ./fixtures { minute, minutes, samples, three_states }
import ./replay { Position, Sample }
import ./throttle { ThrottleState }

fn add_model(edit state: State, manager: Str, id: Str) {
  hot = ThrottleState { name: "hot", enter_celsius: 90.0, exit_celsius: 80.0 }
  state.models.put((manager, id), Model { name: "rack", states: [hot] })
}

fn add_host(edit state: State, manager: Str, id: Str, model_id: Str = "m") {
  state.hosts.put(id, Host {
    manager,
    name: "rig",
    model_id,
    owner_email: "owner@example.com",
    period: :day,
    budget_seconds: 60,
  })
}

// Ann has the host "h", whose model is "m".
fn anns_fleet() -> State {
  var state = State {}
  add_model(edit state, "ann", "m")
  add_host(edit state, "ann", "h")
  state
}

// Returns whether the rules let `user_id` make this edit to Ann's fleet.
fn is_allowed(user_id: Str, make_edit: fn(edit State)) -> Bool {
  is_allowed_from(anns_fleet(), user_id, make_edit)
}

fn is_allowed_from(before: State, user_id: Str, make_edit: fn(edit State)) -> Bool {
  // The mailer makes its changes while it has a job.
  finish_change(before, user_id, has_job: user_id == mailer_id, make_edit).broken_rule is none
}

fn finish_change(before: State, user_id: Str, has_job: Bool, make_edit: fn(edit State)) -> Tx {
  var after = copy before, tx = saved_state.fake_tx(user_id, Moment.epoch())
  if has_job {
    Mails {}.add(edit tx, "ann", AlertKey { host_id: "h", first_day: day().1 })
  }

  make_edit(edit after)
  saved_state.run_rules(before, after, edit tx)
  tx
}

test "a manager changes only their own models" {
  expect is_allowed("ann", state => add_model(edit state, "ann", "other"))
  expect not is_allowed("bo", state => add_model(edit state, "ann", "other"))
}

test "a manager changes only their own hosts" {
  expect is_allowed("ann", state => state.hosts.remove("h"))
  expect not is_allowed("bo", state => state.hosts.remove("h"))
  expect not is_allowed("bo", state => add_host(edit state, "ann", "other"))
}

test "a host's model stays as it is" {
  expect not is_allowed("ann", state => state.models.remove(("ann", "m")))
  expect not is_allowed("ann", state => add_host(edit state, "ann", "other", model_id: "missing"))
  expect not is_allowed("ann", state => {
    expect state.models.update(("ann", "m"), model => { model.states = three_states() })
  })
}

fn change_host(edit state: State, change: fn(edit Host)) { expect state.hosts.update("h", change) }

test "a host keeps its model, its kind of period and its gap" {
  var fleet = anns_fleet()
  add_model(edit fleet, "ann", "other")
  expect is_allowed_from(fleet, "ann", state => change_host(edit state, host => {
    host.budget_seconds = 1
  }))

  expect not is_allowed_from(fleet, "ann", state => change_host(edit state, host => {
    host.model_id = "other"
  }))

  expect not is_allowed_from(fleet, "ann", state => change_host(edit state, host => {
    host.period = :week
  }))

  expect not is_allowed_from(fleet, "ann", state => change_host(edit state, host => {
    host.max_gap_seconds = 300
  }))
}

fn add_piece(edit state: State, start: Int, end: Int) {
  state.pieces.put(("h", minute(start)), Piece(three_states(), samples([(start, 95), (end, 95)])))
}

test "no time is in two of a host's pieces" {
  expect is_allowed(
    "ann",
    state => for start in [0, 10, 20] { add_piece(edit state, start, start + 10) },
  )
  expect not is_allowed(
    "ann",
    state => for start in [0, 9] { add_piece(edit state, start, start + 10) },
  )
}

type Start = Int where 0 <= it <= 12
type Length = Int where 1 <= it <= 4

test "new pieces are refused exactly if they overlap each other or a saved one" (
  added: [(Start, Length); 2],
) {
  var fleet = anns_fleet(), spans: List<(Int, Int)> = [(2, 4), (7, 8), (13, 15)]
  for (start, end) in spans { add_piece(edit fleet, start, end) }

  for (start, length) in added {
    if spans.all(span => span.0 != start) { spans.push((start, start + length)) }
  }

  are_apart = spans.all(a => spans.all(b => a == b or a.1 <= b.0 or b.1 <= a.0))
  expect are_apart == is_allowed_from(fleet, "ann", state => {
    for (start, end) in spans { add_piece(edit state, start, end) }
  })
}

test "a piece is saved under the time of its first sample" {
  expect not is_allowed("ann", state => {
    state.pieces.put(("h", minute(0)), Piece(three_states(), samples([(1, 95), (2, 95)])))
  })
}

// Ann's fleet, in which her host's history has this size, all in one piece before minute 0.
fn with_history(size: Size) -> State {
  kept = List.filled_by(size - 10, i => Sample { time: minute(i - size), celsius: 95.0 })
  piece = Piece { start: Position { sample: kept[0], level: 0 }, samples: kept }
  var fleet = anns_fleet()
  fleet.pieces.put(("h", minute(-size)), piece)
  fleet
}

test "a history may grow to 3,000,000, and no further" {
  (size, fits) = each((2_999_988, true), (2_999_989, false), (3_000_001, false))
  expect is_allowed_from(with_history(size), "ann", state => add_piece(edit state, 0, 1)) == fits
}

test "a history that's over its limit can still be replayed or deleted" {
  var fleet = with_history(3_000_001)
  add_piece(edit fleet, 0, 1)
  expect is_allowed_from(fleet, "ann", state => {
    expect state.pieces.update(("h", minute(0)), piece => { piece.start.level = 2 })
  })

  fleet.hosts.remove("h")
  expect is_allowed_from(fleet, "", state => state.pieces.remove(("h", minute(0))))
}

fn day() -> (Text, Date) { ("h", time.date(minute(0))) }

// Gives the day this total, out of ten minutes that were observed.
fn set_total(edit state: State, throttled: Total, has_alert: Bool) {
  add_piece(edit state, 0, 10)
  period = Period { throttled, budget_seconds: 60 }
  state.periods.put(day(), period)
  if has_alert {
    state.alerts.put(day(), Alert { raised_at: minute(0), period, worst: [] })
  }
}

test "only a host's manager and its own key change its history" {
  file = attachments.fake_file()
  log = Log { file, uploaded_at: minute(9), sample_count: 2, span: minutes(0, 9) }
  user_id = each("ann", "bo", "", "key:another")
  var observed = anns_fleet()
  add_piece(edit observed, 0, 10)
  for is_kept in [
    is_allowed(user_id, state => state.logs.put(("h", file.sha256), log)),
    is_allowed(user_id, state => add_piece(edit state, 0, 9)),
    is_allowed_from(observed, user_id, state => set_total(edit state, 1s, has_alert: false)),
    is_allowed_from(alerted(:failed), user_id, set_waiting),
  ] {
    expect is_kept == (user_id == "ann")
  }
}

test "samples and totals last as long as their host" {
  var fleet = anns_fleet()
  set_total(edit fleet, 1s, has_alert: false)
  expect not is_allowed_from(fleet, "ann", state => state.pieces.remove(("h", minute(0))))
  expect not is_allowed_from(fleet, "ann", state => add_piece(edit state, 0, 5))
  expect not is_allowed_from(fleet, "ann", state => state.periods.remove(day()))
  fleet.hosts.remove("h")
  expect is_allowed_from(fleet, "", state => {
    state.pieces.remove(("h", minute(0)))
    state.periods.remove(day())
  })
}

test "a lone sample lasts too, but may become the first of a longer piece" {
  var fleet = anns_fleet()
  fleet.pieces.put(("h", minute(0)), Piece(three_states(), samples([(0, 95)])))
  expect is_allowed_from(fleet, "ann", state => add_piece(edit state, 0, 5))
  expect not is_allowed_from(fleet, "ann", state => state.pieces.remove(("h", minute(0))))
  expect not is_allowed_from(fleet, "ann", state => {
    state.pieces.put(("h", minute(0)), Piece(three_states(), samples([(0, 60), (5, 95)])))
  })
}

test "a period has observed time, which its total fits in" {
  expect is_allowed("ann", state => set_total(edit state, 10m, has_alert: true))
  expect not is_allowed("ann", state => set_total(edit state, 10m + 1us, has_alert: true))
  expect not is_allowed("ann", state => state.periods.put(day(), Period { budget_seconds: 60 }))
}

test "a period's observed time fits in it" {
  (lead, fits) = each((0, true), (1, false))
  expect fits == is_allowed("ann", state => {
    set_total(edit state, 1s, has_alert: false)
    add_piece(edit state, 10, 1440)
    expect state.pieces.update(("h", minute(10)), piece => {
      piece.start.sample.time = minute(10 - lead)
    })
  })
}

test "a period gets an alert exactly when it's over its budget" {
  total = each(59s, 60s, 60s + 1us)
  has_alert = each(false, true)
  expect is_allowed("ann", state => set_total(edit state, total, has_alert))
    == (has_alert == (total > 60s))
}

fn change_alert(edit state: State, change: fn(edit Alert)) {
  expect state.alerts.update(day(), change)
}

fn alerted(delivery: Delivery) -> State {
  var state = anns_fleet()
  set_total(edit state, 2m, has_alert: true)
  change_alert(edit state, alert => { alert.delivery = delivery })
  state
}

test "an alert begins as waiting, with its period's figures" {
  expect not is_allowed("ann", state => {
    set_total(edit state, 2m, has_alert: true)
    change_alert(edit state, alert => { alert.delivery = :sent })
  })

  expect not is_allowed("ann", state => {
    set_total(edit state, 2m, has_alert: true)
    change_alert(edit state, alert => { alert.period.throttled = 3m })
  })
}

test "an alert and its figures last as long as its host" {
  (fleet, user_id) = (alerted(each(Delivery.all)), each("ann", "", mailer_id))
  stretch = Stretch { span: minutes(0, 2), level: 1, peak_celsius: 95.0 }
  expect not is_allowed_from(fleet, user_id, state => state.alerts.remove(day()))
  expect not is_allowed_from(fleet, user_id, state => change_alert(edit state, alert => {
    alert.raised_at += 1s
  }))

  expect not is_allowed_from(fleet, user_id, state => change_alert(edit state, alert => {
    alert.period.throttled += 1s
  }))

  expect not is_allowed_from(fleet, user_id, state => change_alert(edit state, alert => {
    alert.period.budget_seconds = 1
  }))

  expect not is_allowed_from(
    fleet,
    user_id,
    state => change_alert(edit state, alert => alert.worst.push(stretch)),
  )
  expect is_allowed_from(fleet, "ann", state => {
    state.hosts.remove("h")
    state.alerts.remove(day())
  })
}

// Lists the changes to a mail's status that the rules let this user make.
fn allowed_moves(user_id: Str) -> List<(Delivery, Delivery)> {
  Delivery.all
    .flat_map(from => Delivery.all.filter(to => to != from).map(to => (from, to)))
    .filter(
      ((from, to)) => is_allowed_from(
        alerted(from),
        user_id,
        state => change_alert(edit state, alert => { alert.delivery = to }),
      )
    )
}

test "only the mailer says what became of a mail, and one that's sent stays sent" {
  expect allowed_moves("ann") == [(:failed, :waiting)]
  expect allowed_moves("") == []
  expect allowed_moves(mailer_id) == [
    (:waiting, :unconfirmed),
    (:waiting, :sent),
    (:waiting, :failed),
    (:unconfirmed, :waiting),
    (:unconfirmed, :sent),
    (:unconfirmed, :failed),
    (:failed, :waiting),
  ]
}

test "any change that leaves an alert newly waiting queues its mail, once" {
  raised = finish_change(
    anns_fleet(),
    "ann",
    has_job: false,
    state => set_total(edit state, 2m, has_alert: true),
  )
  retried = finish_change(alerted(:failed), "ann", has_job: false, set_waiting)
  taken_back = finish_change(alerted(:unconfirmed), mailer_id, has_job: true, set_waiting)
  for tx in [raised, retried, taken_back] {
    expect tx.broken_rule is none and Mails {}.count_for(tx, "ann") == 1
    expect Mails {}.first_for(tx, "ann")?.value == AlertKey { host_id: "h", first_day: day().1 }
  }
}

fn set_waiting(edit state: State) {
  change_alert(edit state, alert => { alert.delivery = :waiting })
}

test "a waiting alert has a mail queued" {
  expect finish_change(alerted(:unconfirmed), mailer_id, has_job: false, set_waiting).broken_rule
    is not none
}

fn keep_copy(edit state: State) {
  state.copies.put(day(), MailCopy { owner_email: "owner@example.com", subject: "hot", text: "" })
}

fn with_copy_email(delivery: Delivery, has_copy: Bool) -> State {
  var state = alerted(delivery)
  change_host(edit state, host => { host.copy_email = "lab@example.com" })
  if has_copy { keep_copy(edit state) }
  state
}

test "only the mailer changes a host's copies" {
  (fleet, user_id) = (with_copy_email(:sent, has_copy: true), each("ann", "", mailer_id))
  expect is_allowed_from(fleet, user_id, state => state.copies.remove(day()))
    == (user_id == mailer_id)
  expect is_allowed_from(fleet, user_id, state => {
    expect state.copies.update(day(), kept => { kept.may_be_sent = true })
  }) == (user_id == mailer_id)

  expect is_allowed_from(fleet, "ann", state => {
    state.hosts.remove("h")
    state.copies.remove(day())
  })
}

test "a copy is written only as its mail goes to the owner" {
  (from, to, has_address) = (each(Delivery.all), each(Delivery.all), each(false, true))
  fleet = if has_address { with_copy_email(from, has_copy: false) } else { alerted(from) }
  expect is_allowed_from(fleet, mailer_id, state => {
    change_alert(edit state, alert => { alert.delivery = to })
    keep_copy(edit state)
  }) == (has_address and from is :waiting and to is :unconfirmed)
}

test "a copy keeps its words" {
  expect not is_allowed_from(with_copy_email(:sent, has_copy: true), mailer_id, state => {
    expect state.copies.update(day(), kept => { kept.subject = "cold" })
  })
}

test "a mail that wasn't sent keeps no copy" {
  (to, is_removed) = (each(Delivery.all), each(false, true))
  expect is_allowed_from(with_copy_email(:unconfirmed, has_copy: true), mailer_id, state => {
    change_alert(edit state, alert => { alert.delivery = to })
    if is_removed { state.copies.remove(day()) }
  }) == (is_removed or to is :unconfirmed | :sent)
}

test "a manager has at most 10,000 hosts" {
  expect is_allowed("ann", state => for i in 1..10_000 { add_host(edit state, "ann", "{i}") })
  expect not is_allowed("ann", state => for i in 0..10_000 { add_host(edit state, "ann", "{i}") })
}

test "a manager has at most 1,000 models" {
  expect is_allowed("ann", state => for i in 1..1_000 { add_model(edit state, "ann", "{i}") })
  expect not is_allowed("ann", state => for i in 0..1_000 { add_model(edit state, "ann", "{i}") })
}
