# Reviews

The owner has settled all the questions below. The first review's question 1, and the second's 1, 4 and 6, were faults, and are fixed. The other rules stay as they are.

## 2027-01-07, at 2a21c9a

**No bug was found.** All of this was tried on the built server, with a scripted relay.

- **Totals.** 3,652 generated hosts, each with a series that was cut, repeated and shuffled, gave the totals, observed time and stretches of a separate model. Logs that disagree caused no fault, and sending them all again changed nothing.
- **Input.** A BOM, CRLF, quoted and extra columns, short rows, NaN, offsets, nanoseconds, the years 0 and 9999, budgets up to 2^63 - 1, made-up cursors, names that look like mail syntax, and international addresses.
- **Callers.** Another manager, a host's key and a stranger on every route of a host. The same log from 16 callers at once, and again after its deletion.
- **Mail and copies.** A relay that's down, or that defers, refuses, hangs up or hangs for one address, before or after the last line. That held up no other manager's mail. A change of address and a deletion while mail waited. 3,600 mails and their copies through 40 shutdowns each arrived once, and through 40 kills none arrived twice.
- **Size.** Histories of 2.8 million samples or 260,000 pieces, 1 GiB of logs, deleting a manager with 10,000 hosts, and a server of 256 MB that was filled, restarted and emptied. A store that was cut short after a shutdown is refused.

### For the owner to decide
These follow NOTES.md, or are a fair reading of it, but could hurt a user. The worst is first. Each host has one state, entered at 90 and left below 80, and a budget of 600 s a day.

1. **A log that's cut off inside a number can hide throttling for good.** A host has 95 at 09:00, and then 85 each minute until 10:00, which is 3,600 s. It first sends the file as it's being written, ending in `09:01:00Z,8`, and then the whole file. Both get 201, the total is 60 s, and nobody is mailed, because the first reading stands. Deleting the short log and sending the whole one again doesn't mend it. Should a last line with no line break count, and should a manager be able to take a log back?
2. **Without `max_gap_seconds`, a sparse log shuts out a detailed one.** After a log with just 60 at 00:00:00 and 60 at 23:59:59, one with 95 at 09:00 and 60 at 09:15 gets 201 and counts for nothing. Should the reply say how much of a log was left out?
3. **A kill can lose an owner's mail, and nothing can send it again.** The 40 kills left 82 of the 3,600 mails `unconfirmed`, and 8 of those never reached the owner, though their copies went out. `retry-mail` takes only a `failed` mail. Should a manager be able to resend an `unconfirmed` one?
4. **Logs that arrive out of order can use up a period's one mail on a false alarm.** One log has 95 at 09:00 and 09:01, and the next has 85 at 11:00 and 11:15. The owner is mailed about 960 s. Then the log between them arrives, with 60 at 09:02 and 10:59, and the total falls to 120 s. A real crossing later that day would bring no mail.
5. **Some permanent refusals leave a mail `waiting`.** `550 5.1.1` makes it `failed` at once. But after `554 5.7.1`, for the address or the text, it stays `waiting`, which NOTES.md allows for 30 days, and no route shows why. That suits a relay whose settings will be mended, but a manager can't tell it from a short delay.
6. **A copy can reach the owner under another spelling.** Only case and punycode are seen through. With `bo@x.de` as the owner and `bo@ｘ.de`, which has a full-width x, as `copy_email`, the relay is given a mail for each. An alias would do the same.

## 2027-01-07, at 699198b

**No bug was found.** This review looked where the one above didn't, again on the built server.

- **The relay.** STARTTLS with a login, an untrusted certificate, no STARTTLS, a bad password, no SMTPUTF8 or 8BITMIME, and 13 odd replies from the greeting to `QUIT`. 24 odd addresses. Eight `retry-mail` calls at once sent one mail, and 20,000 mails and copies had 20,000 Message-IDs.
- **Keys and callers.** 300 replacements of a key from 16 callers left one that works. A key that's revoked or replaced, or whose host is deleted, in the middle of a body gets 401. Racing `PATCH`es of different fields lost none. Thousands of bad keys locked nobody out, and a deleted manager's name inherits nothing.
- **Files.** A body that's cut off in transit counts for nothing. A stored log that's cut short, altered or missing gets 503, and deleting it and sending it again mends that. 25 kills during uploads lost none of 4,165 accepted logs, and left the totals right. Also one file under two hosts, a repeat at a full quota, paging through tied logs, microseconds across a restart, linked data and a second server on the same data.
- **Size.** 10,000 hosts uploading from 500 callers, 100 logs of nearly 16 MiB at once, a lower budget on a month with 240,000 pieces, and a late log that raised 20,440 alerts. slow/quota.py passes, with a longest wait of 1.6 s against its 2.5 s. README.md's example gives what it says.

### For the owner to decide
These follow NOTES.md, or are a fair reading of it, but could hurt a user. The worst is first. Unless it says otherwise, each host is as in the review above.

1. **A mail can leave out the reading at which a host died.** A host has `hot` at 90 and `critical` at 100, and a `max_gap_seconds` of 900. Its log has 91 at 09:00, 92 at 09:10 and 110 at 09:15, and then it's off for hours. The mail's stretch runs to 09:15, but says "Hottest state: hot. Peak: 92 C.", and the period shows the same, because no time counts after the 110. Should a stretch that's ended by a silence, or by the last sample, include that reading?
2. **Two samples can bring 732 mails.** Without `max_gap_seconds`, a log with 95 at 2025-12-07T09:00 and 60 at 2026-12-07T09:00, as from a clock that's a year out until it's set, gets 201. The owner and `copy_email` each had 366 mails within seconds. A late log can reach further than its own 366 days: one that turned 56 years at 85 hot brought 40,880. Should an upload's mails be limited, or sent as one?
3. **A host that was switched off while hot is still throttled weeks later.** With a `max_gap_seconds` of 900, a log ends at 95 on December 7. On December 27 the host logs 82 for an hour, and never reaches 90. That day's total is 3,600 s, and it raises an alert. Should a long silence reset the state?
4. **A new budget can excuse yesterday.** The budget is raised from 600 s to 7,200 s on January 7, and then the log for January 6 arrives, with 900 s. That day gets 7,200 s and no alert, and keeps it when the budget is put back. A host that uploads once a day meets this whenever its budget changes before the upload. Should a period get the budget that was in force during it?
5. **Restoring a backup mails an owner twice.** Copy the data, send a hot log, restore the copy and send the log again. The owner gets a second mail for that day, with a new Message-ID, so a mailbox won't hide it. README.md says nothing about backups.
6. **A fleet outlives its manager for a moment.** An upload sent just after `DELETE /me` had answered 204 got 201 in 27 of 30 tries, and in 15 the owner was mailed. Even with 10,000 hosts, the keys stopped working within 0.2 s.
