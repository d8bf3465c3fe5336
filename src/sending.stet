// Gives the relay an owner's mail or a copy, in such a way that neither is ever sent twice.
//
// Just before its last line, a mail gets a mark that says that it may have been sent, and no later
// try sends a marked one. So a crash or a lost reply can't repeat one. The mark is taken back only
// when it's certain that the relay didn't accept the mail.
part of mailer

type Kind = owners_mail | mail_copy

// Returns false, and changes nothing, if the mail mustn't be sent.
fn Kind.mark(self, operator: Operator, key: AlertKey, message: smtp.Mail) -> Bool {
  match self {
    :owners_mail => mark_mail(operator, key, message)
    :mail_copy => mark_copy(operator, key, message)
  }
}

spec fn Kind.was_marked(self, key: AlertKey) -> Bool {
  if self is :owners_mail {
    mark_mail(key: key) returned true
  } else {
    mark_copy(key: key) returned true
  }
}

fn Kind.unmark(self, operator: Operator, key: AlertKey) {
  match self {
    :owners_mail => unmark_mail(operator, key)
    :mail_copy => unmark_copy(operator, key)
  }
}

// How a mail's last try ended. With `:unanswered`, the relay may have accepted it, and with
// `:given_up`, it certainly hasn't.
type Ending = accepted | unanswered(error.Error) | given_up(error.Error)

const max_wait = 24h * 30

// Offers the relay one mail. It fails if the mail is to be tried again.
fn Mailer.send_once(
  self,
  operator: Operator,
  kind: Kind,
  job: jobs.Job<AlertKey>,
  message: smtp.Mail,
) -> Ending {
  claim never uses saved_state.Store except [
    saved_state.Database.state,
    saved_state.Database.members,
    mark_mail,
    mark_copy,
    unmark_mail,
    unmark_copy,
  ]

  // A mark is taken back only if the relay certainly didn't accept the mail.
  claim before unmark_mail(_, _) { last mail.try_send_smtp_if returned :retry(_) | :busy(_) }
  claim before unmark_copy(_, _) { last mail.try_send_smtp_if returned :retry(_) | :busy(_) }

  var may_have_marked = false
  verdict = mail.try_send_smtp_if(@relay, job.idempotency_key, copy message, confirm: () => {
    // The relay gets the last line only if this very try has saved the mark, and the host was still
    // in service after that.
    claim if succeeds and result { kind.was_marked(job.value) }
    claim if succeeds and result {
      (after mark_mail returned _ { is_still_wanted(key: job.value) returned true })
        and after mark_copy returned _ { is_still_wanted(key: job.value) returned true }
    }

    may_have_marked = true  // A change that fails may still have been saved.
    may_have_marked = kind.mark(operator, job.value, message)
    may_have_marked and is_still_wanted(job.value)
  })

  match verdict {
    :done(_) => return :accepted
    :outcome_unknown(e) => return :unanswered(e)
    :give_up(e, _) => return :given_up(e)
    :retry(e) | :busy(e) => if Clock.now() - job.added_at >= max_wait { return :given_up(e) }
  }

  if may_have_marked { kind.unmark(operator, job.value) }
  jobs.require_sent(verdict)
  panic("a mail that wasn't sent fails its job")
}

// Saving a mark takes a wait, in which the host or its manager may be deleted. So this has to come
// last before a mail's last line.
fn is_still_wanted(key: AlertKey) -> Bool {
  access.is_in_service(database.state(), database.members(), key.host_id)
}
