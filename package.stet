stet 55 sha384:26ddffcae810c9e652173bd82c143449b901fbec22662ef3d37be99e9c436ea6b13803723d2f2c6d0cbd96cded67af8a

// All that this program may access. If its code needs more, stet check says what to add.
limits src/main.stet
  may listen on ($HOST or 127.0.0.1):($PORT or 8080)
  may read $BACKUP_SENT
  // `including` lets an operator link a subfolder to another disk, which they name in MORE_DATA.
  may edit ($DATA or data) including $MORE_DATA
  may connect to $LOCAL_SMTP, $SMTP

  // Only the mailer may say what became of a mail, which it does by acting for `state.mailer_id`.
  only src/mailer may use saved_state.Tx.act_for, server/mail
  // A waiting alert's mail is queued once, and stays queued until the mailer is done with it.
  only src/alerts may use jobs.Queue.add
  nobody may use jobs.Queue.cancel, jobs.Queue.remove_for

  nobody may use saved_state.Tx.skip_proof
