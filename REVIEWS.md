# Reviews

## 2027-01-07, at 2a21c9a

**No bug was found.** All of this was tried on the built server, with a scripted relay.

- **Totals.** 3,652 generated hosts, each with a series that was cut, repeated and shuffled, gave the totals, observed time and stretches of a separate model. Logs that disagree caused no fault, and sending them all again changed nothing.
- **Input.** A BOM, CRLF, quoted and extra columns, short rows, NaN, offsets, nanoseconds, the years 0 and 9999, budgets up to 2^63 - 1, made-up cursors, names that look like mail syntax, and international addresses.
- **Callers.** Another manager, a host's key and a stranger on every route of a host. The same log from 16 callers at once, and again after its deletion.
- **Mail and copies.** A relay that's down, or that defers, refuses, hangs up or hangs for one address, before or after the last line. That held up no other manager's mail. A change of address and a deletion while mail waited. 3,600 mails and their copies through 40 shutdowns each arrived once, and through 40 kills none arrived twice.
- **Size.** Histories of 2.8 million samples or 260,000 pieces, 1 GiB of logs, deleting a manager with 10,000 hosts, and a server of 256 MB that was filled, restarted and emptied. A store that was cut short after a shutdown is refused.

### For the owner to decide
These follow NOTES.md, or are a fair reading of it, but could hurt a user. The worst is first. Each host has one state, entered at 90 and left below 80, and a budget of 600 s a day.

1. **A log that's cut off inside a number can hide throttling for good.** A host has 95 at 09:00, and then 85 each minute until 10:00, which is 3,600 s. It first sends the file as it's being written, ending in `09:01:00Z,8`, and then the whole file. Both get 201, the total is 60 s, and nobody is mailed, because the first reading stands. Deleting the short log and sending the whole one again doesn't mend it. Should a last line with no line break count, and should a manager be able to take a log back?
2. **Without `max_gap_seconds`, a sparse log shuts out a detailed one.** After a log with just 60 at 00:00:00 and 60 at 23:59:59, one with 95 at 09:00 and 60 at 09:15 gets 201 and counts for nothing. Should the reply say how much of a log was left out?
3. **A kill can lose an owner's mail, and nothing can send it again.** The 40 kills left 82 of the 3,600 mails `unconfirmed`, and 8 of those never reached the owner, though their copies went out. `retry-mail` takes only a `failed` mail. Should a manager be able to resend an `unconfirmed` one?
4. **Logs that arrive out of order can use up a period's one mail on a false alarm.** One log has 95 at 09:00 and 09:01, and the next has 85 at 11:00 and 11:15. The owner is mailed about 960 s. Then the log between them arrives, with 60 at 09:02 and 10:59, and the total falls to 120 s. A real crossing later that day would bring no mail.
5. **Some permanent refusals leave a mail `waiting`.** `550 5.1.1` makes it `failed` at once. But after `554 5.7.1`, for the address or the text, it stays `waiting`, which NOTES.md allows for 30 days, and no route shows why. That suits a relay whose settings will be mended, but a manager can't tell it from a short delay.
6. **A copy can reach the owner under another spelling.** Only case and punycode are seen through. With `bo@x.de` as the owner and `bo@ｘ.de`, which has a full-width x, as `copy_email`, the relay is given a mail for each. An alias would do the same.
