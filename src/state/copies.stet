// The copies of owners' mails that are still to be sent, and the rules on those.
part of state

// What an owner was mailed, kept until its copy has been sent or dropped. The words can't be
// written again, since the host may have been renamed.
pub data MailCopy { owner_email: Text, subject: Text, text: Text, may_be_sent: Bool = false }

fn only_mailer_changes_copies(before: State, after: State, edit tx: Tx) {
  holds = after.copies.all_changes(
    before.copies,
    ((host_id, _), _, now) => tx.user_id == mailer_id
      or (now is none and not after.hosts.has(host_id)),
  )
  kept = tx.keeps_rule("only the mailer changes a host's copies", holds)
  proved require kept
}

// So an address that's set later brings no copy of a mail that has gone out.
fn copy_is_written_as_mail_goes_out(before: State, after: State, edit tx: Tx) {
  holds = after.copies.all_changes(before.copies, (key, was, now) => {
    saved = now else return true
    (was is some(earlier) and MailCopy { ..saved, may_be_sent: earlier.may_be_sent } == earlier)
      or (before.alerts.get(key)?.delivery == :waiting
        and after.alerts.get(key)?.delivery == :unconfirmed
        and after.hosts.get(key.0) is some(host)
        and host.copy_email is not none)
  })

  kept = tx.keeps_rule("a copy is written only as its mail goes to the owner", holds)
  proved require kept
}

fn unsent_mail_keeps_no_copy(before: State, after: State, edit tx: Tx) {
  holds = after.alerts.all_changes(
    before.alerts,
    (key, was, now) => was?.delivery != :unconfirmed
      or now?.delivery is not some(:waiting | :failed)
      or not after.copies.has(key),
  )
  kept = tx.keeps_rule("a mail that wasn't sent keeps no copy", holds)
  proved require kept
}
