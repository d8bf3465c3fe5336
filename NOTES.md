# Notes

## Open questions
- **Does the time between two logs count?** The spec doesn't say. It counts as one more sample interval if it's at most five minutes, as when a log is rotated. A longer gap counts nothing, since a host that shut down while hot would otherwise be charged for all the time it was off. The state carries over either way. Inside one log every interval counts, however long.
- **Which is worse, a second mail or none?** SMTP can't rule out both, and the spec says "never again". So if the server dies or the relay goes silent just as a mail is handed over, it isn't sent again, and the period shows it as `unconfirmed`.
- **What is a budget period?** A calendar day, a week from Monday or a month, in UTC, chosen for each host.
- **Can a throttle table change?** No, and nor can a host's model or kind of period, since the spec doesn't say what would become of the totals. Add a new model and host instead.

## What must always hold
1. A host enters a state only when it reaches that state's entry temperature, and leaves it only when it falls below the exit temperature. In between, it stays put.
2. A period's total is the sum of the sample intervals that the host spent throttled in that period.
3. No time is counted twice, however often a log is uploaded, and however logs overlap.
4. When a period's total passes its budget, the owner is mailed. A period that never passed it brings no mail.
5. An owner is never mailed twice about one host's period.
6. A key uploads only its own host's logs, and a manager sees and changes only their own fleet.

## Other rules
