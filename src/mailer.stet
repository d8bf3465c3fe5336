// Mails each alert to its host's owner, at most once.
//
// The mail's mark is its alert's `:unconfirmed`, and only a `:waiting` alert is ever sent.
// src/sending.stet says when a mark is saved and taken back.
part copies, sending

import backoff
import error
import logging
import settings
import smtp
import system
import time { Date }
import unicode
import server/jobs { Queue }
import server/mail
import server/rules
import server/saved_state { Operator, Tx }
import ./access
import ./alerts { AlertKey, Copies, Mails }
import ./state { Delivery, Email, Host, MailCopy, State, database, mailer_id }
import ./summary

pub unique type Mailer { relay: mail.Relay, sender: smtp.Address }

pub fn from_settings() -> Mailer {
  mail_from = settings.text("MAIL_FROM") else fail settings.invalid("MAIL_FROM", "it isn't set")
  sender = smtp.Address.parse(mail_from)
    else fail settings.invalid("MAIL_FROM", "it isn't an email address")
  Mailer { relay: relay_from_settings(), sender }
}

fn relay_from_settings() -> mail.Relay {
  if settings.text("LOCAL_SMTP") is not none { return mail.relay_plain("LOCAL_SMTP") }
  relay = mail.relay("SMTP")
  if settings.secret("SMTP_LOGIN") is none {
    relay
  } else {
    relay.with_login_from_env("SMTP_LOGIN")
  }
}

// Runs until the server stops.
pub fn Mailer.run(self, operator: Operator) {
  // `send_once` decides when to give up. If the queue did, as after a last try that was canceled,
  // the alert would be left waiting for good. A try may have to wait out a failing disk, so it has
  // no time limit, but each step with the relay has one.
  options = jobs.Options { try_timeout: forever, give_up: :not_ever }
  Mails {}.run(
    database,
    :one_peer,
    job => @deliver(operator, job),
    (state, tx, key, outcome) => save_outcome(edit state, edit tx, operator, key, outcome),
    options,
  )
}

type Outcome = Delivery where it is not :waiting

// Returns what became of the mail, or none if there was nothing to send. It fails to be tried
// again.
fn Mailer.deliver(self, operator: Operator, job: jobs.Job<AlertKey>) -> Outcome? {
  claim never uses network except [mail.try_send_smtp_if]
  claim mail.try_send_smtp_if.calls.size <= 1
  claim never uses saved_state.Store except [saved_state.Database.state, Mailer.send_once]
  claim mark_copy never called and unmark_copy never called

  // It can be sent again, now or by a manager, only if the relay certainly didn't accept it.
  claim if mail.try_send_smtp_if returned :done(_) { succeeds and result == :sent }
  claim if mail.try_send_smtp_if returned :outcome_unknown(_) {
    succeeds and result == :unconfirmed
  }

  claim if succeeds and result == :sent { mail.try_send_smtp_if returned :done(_) }

  message = try @waiting_mail(database.state(), job.value)
  match @send_once(operator, :owners_mail, job, message) {
    :accepted => :sent
    :unanswered(_) => :unconfirmed
    :given_up(e) => {
      logging.error("mail failed", [("host", "{job.value.host_id}"), ("reason", e.detail())])
      :failed
    }
  }
}

fn Mailer.waiting_mail(self, state: State, key: AlertKey) -> smtp.Mail? {
  claim (result is not none) == is_waiting(state, key)
  claim if result is some(message) { is_for_owner(state, key.host_id, message) }

  host = try state.hosts.get(key.host_id)
  alert = try state.alerts.get((key.host_id, key.first_day))
  if alert.delivery is not :waiting { return none }

  summary.Summary { subject, text } = summary.of(host, state.table_of(host), key.first_day, alert)
  @write(host.owner_email, subject, text)
}

fn Mailer.write(self, to: Email, subject: Str, text: Str) -> smtp.Mail {
  claim is_only_for(result, to) and result.subject == subject and result.text == text

  address = smtp.Address.parse_international(to) else panic("an Email is an address")
  smtp.Mail {
    sender: smtp.Mailbox { name: "Throttle Residency Mailer", address: @sender },
    to: [smtp.Mailbox { name: "", address }],
    subject,
    text,
  }
}

// Saves that this mail may have been sent. Returns false, and changes nothing, if it mustn't be.
fn mark_mail(operator: Operator, key: AlertKey, message: smtp.Mail) -> Bool {
  database.change(rules.no_caller(), (state, tx) => {
    claim if succeeds and not result { identical(state, old state) }
    claim if succeeds and result {
      is_waiting(old state, key)
        and is_for_owner(old state, key.host_id, message)
        and state.alerts.row((key.host_id, key.first_day))?.delivery == :unconfirmed
    }

    // Any copy that it saves is of this mail, and names the owner who gets that.
    claim every other: (Text, Date) {
      identical(state.copies.row(other), (old state).copies.row(other))
        or (other == (key.host_id, key.first_day)
          and state.copies.row(other) is some(kept)
          and has_words_of(kept, message)
          and is_only_for(message, kept.owner_email))
    }

    // The owner may have changed since the mail was written. The next try writes to the new one.
    is_marked = is_for_owner(state, key.host_id, message)
      and move_delivery(edit state, edit tx, operator, key, :waiting, :unconfirmed)
    if is_marked { keep_any_copy(edit state, key, message) }
    is_marked
  })
}

fn is_for_owner(state: State, host_id: Str, message: smtp.Mail) -> Bool {
  host = state.hosts.get(host_id) else return false
  is_only_for(message, host.owner_email)
}

fn is_only_for(message: smtp.Mail, email: Str) -> Bool {
  message.to.size == 1
    and message.to[0].address.as_str() == email
    and message.cc.is_empty()
    and message.bcc.is_empty()
}

// Only this try knows that the mail wasn't sent, so it goes on until that's saved, even if it's
// canceled. Otherwise the alert would stay `:unconfirmed`, and its owner would never be mailed.
fn unmark_mail(operator: Operator, key: AlertKey) {
  _ = as_cleanup(
    () => backoff.retry_any_failure(
      () => database.change(
        rules.no_caller(),
        (state, tx) => move_delivery(edit state, edit tx, operator, key, :unconfirmed, :waiting),
      ),
      max_attempts: system.no_limit,
    )
  )
}

type Undecided = Delivery where it is :waiting | :unconfirmed

// Returns false, and changes nothing, unless the alert's delivery is `from`.
inline fn move_delivery(
  edit state: State,
  edit tx: Tx,
  operator: Operator,
  key: AlertKey,
  from: Undecided,
  to: Delivery,
) -> Bool {
  tx.act_for(operator, mailer_id)
  tx.allow_when_full()
  if not state.hosts.has(key.host_id) { return false }
  if state.alerts.read((key.host_id, key.first_day), alert => alert.delivery) != from {
    return false
  }

  set_delivery(edit state, key, to)
  true
}

// An alert that's sent or failed stays as it is. A mail that wasn't sent loses its copy.
inline fn set_delivery(edit state: State, key: AlertKey, to: Delivery) {
  _ = state.alerts.update((key.host_id, key.first_day), alert => {
    if alert.delivery is :waiting | :unconfirmed { alert.delivery = to }
  })

  if to is :waiting | :failed { state.copies.remove((key.host_id, key.first_day)) }
}

fn is_waiting(state: State, key: AlertKey) -> Bool {
  state.hosts.has(key.host_id)
    and state.alerts.get((key.host_id, key.first_day))?.delivery == :waiting
}

fn save_outcome(
  edit state: State,
  edit tx: Tx,
  operator: Operator,
  key: AlertKey,
  outcome: Outcome?,
) {
  // The job ends with this change, so nothing would send a mail that was left waiting.
  claim if succeeds { not is_waiting(state, key) }

  // It changes no alert but by saving the outcome.
  claim every other: (Text, Date) {
    identical(state.alerts.row(other), (old state).alerts.row(other))
      or (other == (key.host_id, key.first_day)
        and state.alerts.row(other) is some(alert)
        and outcome is some(delivery)
        and alert.delivery == delivery)
  }

  if outcome is none and is_waiting(state, key) { fail error.other("the mail is waiting again") }
  if outcome is some(delivery) {
    tx.act_for(operator, mailer_id)
    set_delivery(edit state, key, delivery)
  }

  // A crash leaves no outcome, but the owner may have been mailed.
  alerts.queue_any_copy(state, edit tx, key)
}
