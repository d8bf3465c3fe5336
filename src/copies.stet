// Sends a copy of each owner's mail to its host's `copy_email`, at most once.
//
// The copy is saved with the mark on the owner's mail, and is queued once that mail is done with.
// Its own mark is `may_be_sent`, which src/sending.stet asks for. Nothing here changes an alert.
part of mailer

// Saves a copy of the mail that the host's owner is about to be given, if anyone is to get one.
inline fn keep_any_copy(edit state: State, key: AlertKey, message: smtp.Mail) {
  host = state.hosts.get(key.host_id) else panic("the mail is for its owner")
  if copy_address(host, host.owner_email) is none { return }
  kept = MailCopy { owner_email: host.owner_email, subject: message.subject, text: message.text }
  state.copies.put((key.host_id, key.first_day), kept)
}

// An owner is never mailed twice, so the one who was mailed gets no copy.
fn copy_address(host: Host, mailed_owner: Str) -> Email? {
  claim if result is some(address) { host.copy_email == address and address != mailed_owner }

  address = try host.copy_email
  if mailbox_of(address) == mailbox_of(mailed_owner) { none } else { address }
}

// Returns the same text for addresses that differ only in case, or in how the domain is encoded.
fn mailbox_of(email: Str) -> Text {
  address = smtp.Address.parse_international(email) else panic("it came from an Email")
  unicode.fold_simple(address.with_ascii_domain().as_str())
}

// Runs until the server stops.
pub fn Mailer.run_copies(self, operator: Operator) {
  // `send_once` decides when to give up. If the queue did, the copy's row would stay for good.
  options = jobs.Options { try_timeout: mail.try_timeout, give_up: :not_ever }
  Copies {}.run(
    database,
    :one_peer,
    job => @deliver_copy(operator, job),
    (state, tx, key, _) => remove_copy(edit state, edit tx, operator, key),
    options,
  )
}

fn remove_copy(edit state: State, edit tx: Tx, operator: Operator, key: AlertKey) {
  claim changes_only_copies(old state, state)

  tx.act_for(operator, mailer_id)
  state.copies.remove((key.host_id, key.first_day))
}

spec fn changes_only_copies(before: State, after: State) -> Bool {
  identical(after, State { ..before, copies: after.copies })
}

// Returns once the copy has been sent or dropped. It fails to be tried again.
fn Mailer.deliver_copy(self, operator: Operator, job: jobs.Job<AlertKey>) {
  claim never uses network except [mail.try_send_smtp_if]
  claim mail.try_send_smtp_if.calls.size <= 1
  claim never uses saved_state.Store except [saved_state.Database.state, Mailer.send_once]
  claim mark_mail never called and unmark_mail never called

  key = job.value
  if database.state().copies.get((key.host_id, key.first_day))?.may_be_sent == true {
    return log_drop(key, "an earlier try may have sent it")
  }

  message = @waiting_copy(database.state(), key) else return
  match @send_once(operator, :mail_copy, job, message) {
    :accepted => {}
    :unanswered(e) | :given_up(e) => log_drop(key, e.detail())
  }
}

fn log_drop(key: AlertKey, reason: LogLine) {
  logging.warn("copy dropped", [("host", "{key.host_id}"), ("reason", reason)])
}

fn Mailer.waiting_copy(self, state: State, key: AlertKey) -> smtp.Mail? {
  claim if result is some(message) {
    state.copies.row((key.host_id, key.first_day)) is some(kept) and has_words_of(kept, message)
  }

  host = try state.hosts.get(key.host_id)
  kept = try state.copies.get((key.host_id, key.first_day))
  @write(try copy_address(host, kept.owner_email), kept.subject, kept.text)
}

spec fn has_words_of(kept: MailCopy, message: smtp.Mail) -> Bool {
  kept.subject == message.subject and kept.text == message.text
}

// Saves that this copy may have been sent. Returns false, and changes nothing, if it mustn't be.
fn mark_copy(operator: Operator, key: AlertKey, message: smtp.Mail) -> Bool {
  database.change(rules.no_caller(), (state, tx) => {
    claim changes_only_copies(old state, state)
    claim if succeeds and not result { identical(state, old state) }
    claim if succeeds and result {
      (old state).copies.row((key.host_id, key.first_day)) is some(kept)
        and not kept.may_be_sent
        and state.copies.row((key.host_id, key.first_day))?.may_be_sent == true
        and state.hosts.row(key.host_id) is some(host)
        and host.copy_email is some(address)
        and is_only_for(message, address)
        and not is_only_for(message, kept.owner_email)
    }

    tx.act_for(operator, mailer_id)
    tx.allow_when_full()
    host = state.hosts.get(key.host_id) else return false
    kept = state.copies.get((key.host_id, key.first_day)) else return false

    // The address may have changed since the copy was written. The next try writes to the new one.
    address = copy_address(host, kept.owner_email) else return false
    if kept.may_be_sent or not is_only_for(message, address) { return false }
    state.copies.put((key.host_id, key.first_day), MailCopy { ..kept, may_be_sent: true })
    true
  })
}

// Unlike `unmark_mail`, this tries just once, since a copy is only a courtesy. If it can't be
// saved, the next try drops the copy.
fn unmark_copy(operator: Operator, key: AlertKey) {
  database.change(rules.no_caller(), (state, tx) => {
    claim changes_only_copies(old state, state)

    tx.act_for(operator, mailer_id)
    tx.allow_when_full()
    _ = state.copies.update((key.host_id, key.first_day), kept => { kept.may_be_sent = false })
  })
}
