# Notes

## What must always hold
1. A host enters a state only when it reaches that state's entry temperature, and leaves it only when it falls below the exit temperature. In between, it stays put.
2. A period's total is the sum of the sample intervals that count, and that the host spent throttled in that period.
3. No time is counted twice, however often a log is uploaded, and however logs overlap.
4. When a period's total passes its budget, the owner is mailed. A period that never passed it brings no mail.
5. An owner is never mailed twice about one host's period, not even by a copy.
6. A key uploads only its own host's logs, and a manager sees and changes only their own fleet.
7. A host's model, that model's table, its kind of period and its `max_gap_seconds` never change, since every total depends on them.
8. An alert keeps the figures that it was raised with. While it's `waiting` it has a mail queued, and only the mailer moves it on from `waiting` or `unconfirmed`.
9. `history_size` is always the true size of what's kept, and no upload raises it to over its limit, even when uploads race.
10. Once a host has history, changing its budget never changes the budget of a period that's over, whenever that period's logs arrive.
11. A refused log changes nothing.
12. When the logs of a host with `max_gap_seconds` are unbroken runs of one series, its totals, observed time and stretches are what one log of all those samples would give, however they were cut, repeated or ordered.
13. In every period, throttled time is at most observed time, which is at most the period's length.
14. The fleet shows all of a manager's hosts and nobody else's, and agrees with each host's own periods.
15. A copy goes only to the address that the host's own manager set, and only about that host.
16. Once a manager's account is deleted, none of their hosts uploads a log or brings a mail.
17. Sending the beginning of a log, cut anywhere, and then the whole of it gives the totals that the whole alone would. The one exception is a log that overlaps an earlier one that was sampled at other times, where the beginning can keep a lone sample that the whole would lose. Say that a host with a `max_gap_seconds` of 900 has 60 at 10:00 and 10:10, and its next log has 60 at 08:00, and 95 at 09:55 and 10:05. Sent whole, that log adds no throttled time. If its first two samples come first, the one at 09:55 is kept, and adds 300 s.

## Other rules

### Time that counts
- A host begins in no state, running normally. If it's inside several states' thresholds, it's in the hottest, and that one says whether it's throttled. A state is `throttled` unless its model says otherwise.
- The interval between two samples is spent in the state that the earlier one left the host in, and is split between the periods that it crosses. Periods are calendar days, weeks from Monday or months, in UTC.
- A period's observed time is all the time in it that counts, throttled or not. A period with none isn't listed, and gets 404, even if it has a sample.
- Where logs overlap, the first to arrive stands. An interval of a later log is left out, whole, if it overlaps one that was kept, and so are its samples, unless they're also ends of an interval that's kept. A later log can still fill a silence, the time between two logs or an interval that was left out. Where one log's interval ends just as another's begins, both readings move the state, in that order.
- A lone sample has no neighbor in its log within `max_gap_seconds`. It's kept as a piece of its own, unless it's at or between the ends of a piece already. It moves the state, and the time from it to another log's sample counts like any other. It keeps no later interval out, but a later reading for its moment gives way to it, and an interval that passes over it is split there. If a later interval goes on from it, it becomes the first sample of that piece.
- The worst stretches are the five longest unbroken ones, cut to the period, and a tie goes to the earlier. Time that doesn't count ends a stretch.
- A stretch's peak and hottest state come from the readings that begin its intervals. The reading that ends it counts too, if that leaves the host throttled, no time counts after it, and it isn't at the period's very end. Time does count after a log's last reading if another log begins at that moment.

### Budgets and mail
- A total that equals its budget hasn't passed it.
- A late log can take a period that's over past its budget, which brings its one mail, however long ago it was. It can also lower a total, by showing that the host had cooled down, but an alert that was raised stays.
- A period that's over keeps the budget that its host had as it ended, and those from before the host was added get its first. But while a host's `history_size` is 0, a new budget replaces all of its earlier ones.
- A host that was saved before its earlier budgets were kept has the budgets that its periods with totals had. For the others, it counts as having always had the one that it was saved with.
- A mail goes to whoever is the owner when the relay is given its last line. It's `failed` if the relay refuses it for good, or if it still can't be sent 30 days after it was queued. It's `unconfirmed`, and is never sent again, if the relay goes silent at that line, or the server stops before it can save the relay's answer.
- A mail brings a copy only if the host has a `copy_email` at the mail's last line. The copy follows once the mail is `sent` or `unconfirmed`, with the words that the owner got, even if the host has been renamed. It goes to the `copy_email` that the host has at the copy's own last line, and is dropped if there's none. It never holds up an owner's mail or changes an alert.
- A copy is sent at most once, and no route shows what became of it. If the relay refuses it for good, may already have it, or still hasn't taken it after 30 days, the server's log has a `copy dropped` line with the host's id and the reason.
- A `copy_email` is checked as `owner_email` is. `null` removes it, or in `POST /hosts` is the same as leaving it out. If it's the address that the owner's mail went to, it's still taken and shown, but gets no copy. Addresses count as the same only if they differ just in case, or in whether the domain is in punycode.

### Refusals and limits
- One bad line refuses a whole log, with 400 `bad_log`. So does a sample from before 1970 or over ten minutes in the future, a temperature outside -273.15 to 1000, or a span of over 366 days. A missing last line break is reported before any other fault, unless the log is empty, and even if that file was taken before. What such a log counted before it had to have one stays counted.
- A log gets 422 or 413 if it would take over 5 s of CPU time or rewrite over 64 MiB of its host's history. Within the limit on history, that takes a slow machine. On a small server, one that changes the state in millions of samples, or that its silences cut into hundreds of thousands of pieces, may get 500, 503 or 507 for lack of memory.
- A host's `history_size` is the number of samples that it keeps, plus 10 for each piece. A piece is an unbroken run of up to 4,096 intervals from one log, or a lone sample. Samples that make no difference to a total or a stretch are dropped, so a steady host's log adds about 13.
- A log that doesn't fit in its host's history is refused whole. One that adds nothing is never refused for that, so a host that was over the limit before there was one keeps all that it has, and can send it again.
- A manager may have 1,000 models and 10,000 hosts. Past a host's limit on files or on their bytes, a new log gets 507 or 403, even one that only fills the gaps between the others.
- A table with a state whose exit isn't below its entry gets 400, and its `field` and message give the index of the first such state, from 0. One that's out of order, or has too few or too many states, is refused for that first, with the `field` `states`.
- A model's, a state's or a host's name has 1 to 100 printable characters.
- From ten minutes after logging in, making a key or deleting the account needs `password` in the body.

### Lists, the fleet and deleting
- A `from` that isn't one of a list's own gets the first page. For the fleet, that includes one from another day.
- The fleet's `day` is today in UTC by default, and may be from 1970 through tomorrow. An empty one is malformed. A row has `host_id`, `name`, `status`, the fields of its period and `last_sample`, which is the latest sample that was kept, whatever `day` is.
- A host is `over` if its total is now over its period's budget, and `silent` if nothing was observed, when both times are 0 and the budget is the one that a log would get. Any other is `within`, even if it has an alert. Inside a status, the greatest share of its budget comes first, any throttled time against a budget of 0 is the greatest, and ties keep the order of `GET /hosts`.
- Each page of the fleet is ranked as things stand when it's asked for, and goes on from where the last page's last row stood. So a host whose rank passes that place in between is shown twice or not at all, and every other host is shown once.
- A reply leaves out `max_gap_seconds`, `copy_email`, `alert` and `last_sample` where there's none.
- A log may be any age, and history is kept for as long as its host. Deleting a host deletes its history and cancels its waiting mail and copies.
- From the 204 of `DELETE /me`, the manager's keys get 401. Their rows and files are removed just after it, and until then a body of over 16 MiB gets 413 instead.
