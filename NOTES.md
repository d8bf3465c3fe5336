# Notes

## Open questions
- **Should a sample be kept when the only interval that it's an end of is left out?** Today it isn't, and that makes one exception to rule 17, where a log overlaps an earlier one that was sampled at other times. Say that a host with a `max_gap_seconds` of 900 has 60 at 10:00 and 10:10, and the next log has 60 at 08:00, and 95 at 09:55 and 10:05. Sent whole, that log adds no throttled time. If its first two samples come first, the one at 09:55 is lone, so it's kept, and adds 300 s. Keeping it both times would change what overlapping logs count.

## What must always hold
1. A host enters a state only when it reaches that state's entry temperature, and leaves it only when it falls below the exit temperature. In between, it stays put.
2. A period's total is the sum of the sample intervals that count, and that the host spent throttled in that period.
3. No time is counted twice, however often a log is uploaded, and however logs overlap.
4. When a period's total passes its budget, the owner is mailed. A period that never passed it brings no mail.
5. An owner is never mailed twice about one host's period, not even by a copy.
6. A key uploads only its own host's logs, and a manager sees and changes only their own fleet.
7. A host's model, that model's table, its kind of period and its `max_gap_seconds` never change, since every total depends on them.
8. An alert keeps the figures that it was raised with. While it's `waiting` it has a mail queued, and only the mailer moves it on from `waiting` or `unconfirmed`.
9. No upload raises a host's history to over its limit, even when uploads race.
10. `history_size` is always the true size of what's kept.
11. A refused log changes nothing.
12. When the logs of a host with `max_gap_seconds` are unbroken runs of one series, its totals, observed time and stretches are what one log of all those samples would give, however they were cut, repeated or ordered.
13. In every period, throttled time is at most observed time, which is at most the period's length.
14. The fleet shows all of a manager's hosts and nobody else's, and agrees with each host's own periods.
15. A copy goes only to the address that the host's own manager set, and only about that host.
16. A host with no `copy_email` is mailed about exactly as if there were no copies.
17. Sending the beginning of a log, cut anywhere, and then the whole of it gives the totals that the whole alone would.
18. Once a host has history, changing its budget never changes the budget of a period that's over, whenever that period's logs arrive.
19. Once a manager's account is deleted, none of their hosts uploads a log or brings a mail.

## Other rules
- The interval between two samples is spent in the state that the earlier one left the host in. It's split between the periods that it crosses.
- For a host with `max_gap_seconds`, an interval counts if it's at most that long, inside a log or between logs. A longer one is a silence. None of it counts, and it ends a stretch, but the state carries over it.
- For a host without `max_gap_seconds`, every interval inside one log counts, however long. The time between two logs counts as one more interval if it's at most five minutes, as when a log is rotated. A longer gap counts nothing, since the host may have been off. The state carries over either way.
- A period's observed time is all the time in it that counts, throttled or not. A period with none isn't listed, and gets 404, even if it has a sample.
- A budget period is a calendar day, a week from Monday or a month, in UTC, chosen for each host.
- A throttle table can't change, and nor can a host's model, kind of period or `max_gap_seconds`. Add a new model and host instead.
- A host begins in no state, running normally. If it's inside several states' thresholds, it's in the hottest, and that one says whether it's throttled.
- Where logs overlap, the first to arrive stands. An interval of a later log is left out, whole, if it overlaps a part of an earlier log that was kept. A sample goes with it, unless it's also an end of an interval that's kept.
- A silence, the time between two logs and an interval that was left out cover nothing, so a later log can still fill that time.
- Where one log's interval ends just as another's begins, both readings move the state, in that order.
- A lone sample is one with no neighbor in its log within `max_gap_seconds`. It moves the state, and the time from it to a sample of another log counts like any other. It's left out if it's at or between the ends of a piece that's kept already.
- A lone sample that was kept stands, and keeps no later interval out. A later log's reading for the same moment gives way to it, and a later interval that passes over it is split there.
- A lone sample is a piece of its own, and adds 11 to `history_size`. If a later log's interval goes on from it, it becomes the first sample of that log's piece instead.
- A late log can lower a total, by showing that the host had cooled down. An alert that was raised stays, and its mail has the figures from when it was raised.
- A total that equals its budget hasn't passed it.
- A period that's over can still pass its budget, by a late log, and it then brings its one mail, however long ago it was. So without `max_gap_seconds`, two hot samples a year apart can bring a mail for every day between them.
- A host that was saved before its earlier budgets were kept has the budgets that its periods with totals had. For the others, it counts as having always had the one that it was saved with.
- The worst stretches are the five longest unbroken ones, cut to the period. A tie goes to the earlier.
- A stretch's peak and hottest state come from the readings that begin its intervals. The reading that ends it counts too, if that leaves the host throttled, no time counts after it, and it isn't at the period's very end. Time does count after a log's last reading if another log begins at that moment.
- A mail goes to whoever is the owner when the relay is given its last line. It's `failed` if the relay refuses it for good, or if it still can't be sent 30 days after it was queued.
- If the relay goes silent just as a mail is handed over, or the server stops before it can save the relay's answer, the period shows the mail as `unconfirmed`, and it's never sent again.
- A copy is a mail of its own, with the subject and text that the owner got, even if the host has been renamed since. It follows once the owner's mail is `sent` or `unconfirmed`. A `failed` mail brings none, until it's tried again and goes out.
- A mail brings a copy only if the host has a `copy_email` when the relay is given that mail's last line. The copy goes to the `copy_email` that the host has at the copy's own last line, and is dropped if there's none by then.
- No copy goes to the address that the owner's mail went to, because of rule 5. Such a `copy_email` is still taken and shown. Addresses that differ only in case, or in whether the domain is in punycode, count as the same.
- A copy is sent at most once. It's dropped, with a line in the log, if the relay refuses it for good, may already have it, or still hasn't taken it after 30 days. It never holds up an owner's mail or changes an alert.
- A `copy_email` of `null` in `POST /hosts` is the same as leaving it out.
- A log with no line break at its end is refused for that, whatever else is wrong with it, unless it's empty. What such a log counted before it had to have one stays counted.
- One bad line refuses a whole log. So does a sample from before 1970 or over ten minutes in the future, a temperature outside -273.15 to 1000, or a span of over 366 days.
- A log gets 422 or 413, and counts for nothing, if it would take over 5 s of CPU time or rewrite over 64 MiB of its host's history. Within the limit on history, that takes a slow machine. On a small server, one that changes the state in millions of samples, or that its silences cut into hundreds of thousands of pieces, may get 500, 503 or 507 for lack of memory.
- History is kept for as long as its host, and a log may be any age.
- A log that would raise its host's `history_size` to over 3,000,000 gets 507 `history_full`, and none of it is kept, even if a part would fit. One that adds nothing is never refused for that, so a host that was over the limit before there was one keeps all that it has, and can send it again.
- Deleting a log frees its file, and leaves its time counted. Deleting a host deletes its history and cancels its waiting mail and copies.
- A table with a state whose exit isn't below its entry gets 400, and its `field` and message give the index of the first such state, from 0. One that's out of order, or has too few or too many states, is refused for that first, with the `field` `states`.
- A manager may have 1,000 models and 10,000 hosts, and a host may keep 100,000 logs or 1 GiB of them. Past those, a new log gets 507 or 403, and counts for nothing. No log is exempt, even one that only fills the gaps between the others.
- The fleet's `day` may be from 1970 through tomorrow, in UTC. An empty one is malformed.
- Each page of the fleet is ranked as things stand when it's asked for, and goes on from where the last page's last row stood. So a host whose rank passes that place in between is shown twice or not at all, and every other host is shown once.
- As in the other lists, a `from` that isn't one of the list's own gets the first page. For the fleet, that includes one from another day.
- `last_sample` is the latest sample that was kept, whatever `day` is. It's left out if there's none, as `alert` and `max_gap_seconds` are.
- A deleted manager's rows and files are removed just after the 204. Until then, a body of over 16 MiB from one of their keys gets 413 rather than 401.
- From ten minutes after logging in, making a key or deleting the account needs `password` in the body.
