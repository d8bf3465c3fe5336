# Throttle Residency Mailer

An HTTP service for labs that run fleets of test hosts. A manager describes each host model's throttle table, and each host uploads temperature logs under its own key. The service replays the logs through the table, totals each host's throttled time for every day, week or month, and mails the host's owner once when a total passes its budget, with a copy to a second address if the host has one. It also shows how much of each period was observed, and ranks the whole fleet.

## Running it

`stet build` writes the server to tmp/main, and `stet release` writes one for production to out/.

    JOIN_CODE=lab-join-code MAIL_FROM=throttle@example.com SMTP=log tmp/main

| Setting | Meaning |
|-|-|
| `JOIN_CODE` | The secret that a manager needs in order to join |
| `MAIL_FROM` | The address that mail comes from |
| `SMTP` | The mail relay's HOST:PORT, which has to offer TLS. `log` prints each mail instead |
| `SMTP_LOGIN` | user:password@HOST, if the relay needs a login |
| `LOCAL_SMTP` | In place of `SMTP`, the HOST:PORT of a relay on this machine that has no TLS |
| `HOST`, `PORT`, `DATA` | Where it listens and keeps its data: 127.0.0.1, 8080 and data/ by default |
| `HOSTS` | The host names that it answers to |

Histories are kept in memory for as long as their hosts. Allow about 750 bytes for each log, 300 for each silence inside one, and 20 for each sample that crosses a threshold. That's 60 to 75 MB for a history that's [at its limit](#the-limit-on-history), besides its list of logs. The limit is for each host, so several can still fill a small server. Once three quarters of `STET_MEMORY`, or of the machine's memory, is in use, every upload gets 507.

In another shell, this sets up a host with a budget of ten minutes a day, whose samples may be up to 15 minutes apart. Its log has 15 throttled minutes out of 30 observed, and a silence that counts for nothing. The server prints the mail, and the fleet shows the host as `over`.

```sh
post() { curl -s "127.0.0.1:8080$1" -H "Authorization: Bearer $TOKEN" --json "$2"; }
field() { sed "s/.*\"$1\":\"\([^\"]*\)\".*/\1/"; }

TOKEN=$(curl -s 127.0.0.1:8080/join \
  --json '{"name": "ann", "password": "a long password", "code": "lab-join-code"}' | field token)
MODEL=$(post /models '{"name": "Rack 2U", "states": [
  {"name": "warm", "enter_celsius": 70, "exit_celsius": 65, "throttled": false},
  {"name": "hot", "enter_celsius": 90, "exit_celsius": 80}]}' | field id)
RIG=$(post /hosts '{"name": "rig-7", "model_id": "'$MODEL'", "owner_email": "bo@example.com",
  "period": "day", "budget_seconds": 600, "max_gap_seconds": 900}' | field id)
KEY=$(post /hosts/$RIG/key '{}' | field key)

curl -s 127.0.0.1:8080/logs -H "Authorization: Bearer $KEY" --data-binary 'time,celsius
2027-01-04T09:00:00Z,85
2027-01-04T09:05:00Z,92.5
2027-01-04T09:10:00Z,84
2027-01-04T09:20:00Z,79
2027-01-04T09:30:00Z,93
2027-01-04T17:00:00Z,40
'
curl -s 127.0.0.1:8080/hosts/$RIG/periods/2027-01-04 -H "Authorization: Bearer $TOKEN"
curl -s '127.0.0.1:8080/fleet?day=2027-01-04' -H "Authorization: Bearer $TOKEN"
```

## Routes

A host sends its key as a bearer token, and a manager sends the token from joining or logging in. A list comes as `{"items": […], "next": …}`, and takes `?limit=` and `?from=`, which is the last page's `next`.

| Route | What it does |
|-|-|
| `POST /join`, `/login`, `/logout` | Start or end a manager's session |
| `DELETE /me` | Deletes the manager and their fleet. From its 204 on, their hosts' keys get 401, and no more mail about those hosts is sent |
| `POST /models` | Adds a model. Its 1 to 16 states go in rising order of `enter_celsius`, and each is `throttled` unless it says otherwise |
| `GET /models`, `GET` or `DELETE /models/:id` | List, show or delete models. One that a host has can't be deleted |
| `POST /hosts` | Adds a host. Its `period` is `day`, `week` or `month`. It should have a [`max_gap_seconds`](#choosing-max_gap_seconds), and may have a [`copy_email`](#copies-of-the-mail) |
| `GET /hosts`, `GET` or `DELETE /hosts/:id` | List, show or delete hosts. Each shows its `history_size` |
| `PATCH /hosts/:id` | Changes `name`, `owner_email`, `copy_email` or [`budget_seconds`](#changing-a-budget) |
| `POST` or `DELETE /hosts/:id/key` | Replace or revoke the host's key. A key is shown only once |
| `POST /logs` | Takes a log from the host whose key is sent: 201, or 200 if it already has that file |
| `GET /hosts/:id/logs`, `GET` or `DELETE /hosts/:id/logs/:log_id` | List, download or delete the files |
| `GET /hosts/:id/periods` | Lists the periods that have any observed time, latest first, with `throttled_seconds` and `observed_seconds`. One that passed its budget has an `alert`, whose `mail` is `waiting`, `sent`, `failed` or `unconfirmed` |
| `GET /hosts/:id/periods/:day` | Shows the period that has that day, with its five longest stretches |
| `POST /hosts/:id/periods/:day/retry-mail` | Tries a `failed` mail again |
| `GET /fleet?day=2027-01-04` | Lists [every host](#the-fleet) with its period that has that day, worst first |
| `GET /healthz` | Says whether the server is ready |

A log is CSV of up to 16 MiB, with the columns `time` (RFC 3339) and `celsius`, and at least two samples in rising order of time. Logs may overlap, and may arrive in any order.

**A log has to end in a line break,** LF or CRLF, or it gets 400 `bad_log`, even if that file was taken before. A file that's sent while it's being written may end in `8` where the reading was `85`. Nothing could tell that from a whole number, and it would stand against the whole file, since the first reading to arrive does.

## Choosing `max_gap_seconds`

It's the longest time from one sample to the next that counts, from 1 to 86,400. A longer one is a silence, which is neither throttled nor observed. It makes no difference where the host's logs are cut.

**Choose two or three times the host's sampling interval,** such as 180 for a sample a minute. That allows for a late or missed sample. If the host pauses while it rotates a log, allow for that too.

- **Too short,** and real time is lost, so `observed_seconds` is less than the time that the host was on. Below the sampling interval nothing counts, and each sample adds 11 to `history_size`. A sample every ten seconds then fills the history in a month.
- **Too long,** and a host that's switched off while hot is charged for the whole time, if it's back within the gap.

It can't be changed, so check `observed_seconds` after the first log. To choose another, add the machine again as a new host.

Without it, every interval inside a log counts however long it is, and the time between two logs counts if it's at most five minutes.

## Changing a budget

A new budget applies to the current period, at once, and to later ones. A period that's over keeps the budget that the host had as it ended, even if its logs arrive later. Periods from before the host was added get its first budget.

While a host's `history_size` is 0, a new budget replaces all of its earlier ones, so put a slip right before you send old logs.

## Copies of the mail

A host's `copy_email` is one more address, such as that of the team that looks after the rack. It's checked as `owner_email` is, and is shown with the host if there's one. A `PATCH` sets or changes it, and `null` removes it.

After the owner has been mailed about a period, that address gets a separate mail with the same subject and text. It goes to the address that the host has when the copy is sent. Setting or changing the address brings no copy of an earlier mail, and deleting the host cancels a copy that's waiting. If it's the address that the owner's mail went to, there's no copy, since an owner is never mailed twice.

A copy is a courtesy, and no route shows what became of it. It's tried for up to 30 days, and is sent at most once. If the relay refuses it, or may not have got it, the server's log has a `copy dropped` line with the host's id and the reason.

## The fleet

`GET /fleet` has a row for each of the manager's hosts. `day` is today in UTC by default, and may be from 1970 through tomorrow. A row has `host_id`, `name`, and its period's `start`, `end`, `throttled_seconds`, `observed_seconds`, `budget_seconds` and any `alert`. If the host has any history, `last_sample` is the time of its latest sample, whatever `day` is. The rows come in this order of `status`:

| `status` | Meaning |
|-|-|
| `over` | The total is now over the period's budget |
| `silent` | Nothing was observed in the period. Both times are 0, and the budget is [the one that a log would get](#changing-a-budget) |
| `within` | Anything else, even if it has an alert from earlier |

Within a status, the greatest share of its budget comes first, and any throttled time against a budget of 0 is the greatest. Ties keep the order of `GET /hosts`.

## The limit on history

A host's `history_size` is the number of samples that it keeps, plus 10 for each piece. A piece is an unbroken run of up to 4,096 intervals from one log, or a sample with no neighbor near enough to count. Samples that make no difference to a total or a stretch are dropped, and don't count. A log that would raise the size to over **3,000,000** gets 507 with the error `history_full`, and counts for nothing. Deleting logs frees none of it.

A log from a steady host adds about 13, however often it samples, and each crossing of a threshold adds one or two more. Each silence inside a log begins another piece.

| A host that | Reaches the limit in about |
|-|-|
| Sends a log every hour | 26 years |
| Sends a log every five minutes | 2 years |
| Crosses a threshold every second, as with a faulty sensor | 5 weeks |

A host may also keep only 100,000 files, which is 11 years of hourly logs or 11 months of five-minute ones, so delete the old files before then.

When a host reaches the limit, add the machine again as a new host, and give it that host's key. The old host's totals stay until you delete it. The new one's begin at zero, so its owner can be mailed again about the current period.

## What's proved and what's tested

**Proved, about totals:**
- At each sample, a host enters a state exactly when it reaches the entry threshold, and leaves one exactly when it falls below the exit threshold.
- When a log is taken, its host's history gains each interval that isn't a silence and overlaps nothing there, and no other. It also gains each *lone sample*, one with no neighbor near enough to count, unless it already has that moment.
- A lone sample that's in the history is first merged into a later log that meets it. That makes no sample up, and drops only the log's own reading for that moment.
- The samples that are dropped to save room change no total, nor the state that a log ends in.
- A log that's refused for the size of a history changes no history, total or alert, and one that would add nothing isn't refused for it. That every other log that fits is taken is only tested.
- Each period's saved total is always exactly the time in its host's history that was spent throttled in that period. The state carries over from log to log, and a gap in the history counts if it's at most `max_gap_seconds`, or five minutes for a host without one.
- No time is in a history twice, and a history's throttled time in a period is at most its observed time, which is at most the period's length.
- Days, weeks from Monday and months each cover the years 1970 to 9999, with no gap and no overlap.
- While a host exists, no route or job can change its model, that model's table, its kind of period or its `max_gap_seconds`, or remove its samples or totals.

Getting a log's samples from the uploaded file, finding the lone samples to merge, and showing a total or `observed_seconds` in a reply or a mail are only tested.

The proofs about histories and totals start from a new server, and show that each change keeps them right. Nothing adds the totals up again as it runs, so they say nothing of data that was edited by hand or saved by a faulty build.

**Proved, about budgets:**
- Once a host has history, no route or job changes the budget of a period that's over, whether or not it has a total. Nor does the log that gives it one.
- When a host's budget changes, the current period and all later ones have the new one.

That a host has the budget that its manager sent, that until it has history all of its periods have that one, and showing a budget in a reply or a mail are only tested.

**Proved, about mail:**
- No route or job can leave a period's total over its budget without an alert, or raise one for a period that's within it.
- An alert keeps its figures, and isn't raised again or removed while its host exists.
- Only the mailer can change a mail's status, except that a `failed` one can be set to `waiting` again. A `sent` one stays sent.
- The relay can't deliver a mail until it has the last line. That line is sent only after the mail has been moved from `waiting` to `unconfirmed`, and checked to be for the host's owner at that moment.
- Once that move is saved, or a copy's mark, the last line is sent only if a check then finds that the host and its manager still exist.
- If the relay then accepts the mail or doesn't answer, it ends as `sent` or `unconfirmed`, and never as `waiting` or `failed`.
- The mailer never takes a mail off its queue while it's still `waiting`.

**Proved, about copies:**
- A copy is made only as the owner's mail goes out, and only if the host has a `copy_email` then. It keeps that mail's subject and text. It's discarded if that mail goes back to `waiting`, or fails.
- A copy's last line is sent only after it has been checked to be for the host's `copy_email` at that moment, and not for the exact address that the owner's mail went to.
- Before that line, the copy is marked as possibly sent, and a marked copy isn't sent again. A try takes its mark back only if the relay didn't accept the copy.
- Sending or dropping a copy changes no host, total or alert.

For both mails and copies, these are only tested:
- That they're sent at all, and at most once through crashes.
- That the checks of the recipient and of the host are themselves right, and that the relay is given the very mail that was checked.
- That no copy goes to an address that differs from the owner's only by capitals or punycode. An alias, or any other spelling, may get one.

**Proved, about the fleet:**
- The ranking has each of a manager's hosts once, and nobody else's. From a given place on, it has just the hosts that come after that place.
- Each host is ranked by its own period's total and budget, has the status that those give, and is in the order above.

A host is proved to be `silent` exactly when it has no saved total for the period, and ties are proved to go by id. That a total is saved exactly when some time was observed, that `GET /hosts` goes by id too, the paging, and the fields of a row are only tested.

**Proved, about access:**
- Only its own manager can change a model or a host.
- Looking a host up gives a manager the same answer, or the same refusal, whether or not another manager's host exists. That every route looks its host up this way is only tested.

All of these take the libraries' word for what the store saves, and for what the relay answered.

**Checked at every change:**
- The time that it adds to a history overlaps nothing there, even in data that the proofs don't cover.
- A period that's new, or whose total or budget changes, has some observed time, which is at least its total and at most its length.
- No history grows to a size of over 3,000,000.
- Only a host's manager and its own key change its logs, history, totals and alerts, apart from the mailer's changes to alerts.
- When an alert is set to `waiting`, its manager has a mail queued. The queue doesn't say which, so that it's this alert's mail is only tested.
- A manager has at most 1,000 models and 10,000 hosts.

**Only tested:**
- The worst stretches and their peaks. These, the totals, observed time and which periods are listed match a plain model, for generated tables, gaps, kinds of period and logs that overlap, disagree and arrive in any order.
- For a host with `max_gap_seconds`, runs of one series give the figures that one log would, however they're cut, repeated or ordered.
- The beginning of a host's first log, cut at any byte, and then all of it give the figures that the whole would.
- Data that was saved before observed time opens with the right figures, and raises no alert again.
- Data that was saved before earlier budgets were kept opens with the same totals, budgets and alerts, and a log there that has no last line break can still be downloaded.
- A page of the fleet takes under a second for 10,000 hosts.
- An owner gets at most one mail for a period, and a log is counted once, through crashes, power failures, a full disk, a failing relay and uploads that race.
- A mail that the relay answered for isn't left `unconfirmed` by a full or failing disk, as long as the server keeps running.
- A mail becomes `failed` after 30 days, and isn't left `waiting` whatever fails at its last try.
- A copy that's lost is logged, and copies that are stuck hold up no owner's mail. A host with no `copy_email` brings only its owner's mail, and data that was saved before copies opens with none.
- Once a manager's deletion is answered, their hosts' logs get 401, even if they were already on their way, or if the fleet has 10,000 hosts.
- A manager can't see another's fleet or touch its keys, and a key can only upload logs.
- The limits on the logs that a host keeps. The gate tries small ones, and `slow/quota.py` fills the real ones. It also times late logs that bear on a full quota of earlier ones, and logs whose silences make a whole history's worth of pieces.
- `history_size` is the size of what's kept. The store adds that up, and the check on the limit takes its word.
- A log is refused exactly when it doesn't fit, even if uploads race, and then leaves no file and brings no mail. A host that fills its history leaves room for another's uploads on a server of 256 MB.
- An ordinary upload is no slower for a long history. Only `slow/quota.py` times that.
- Reading a log, the mail's words, and which state a refused table names.
- The built server takes the largest log and no larger, and keeps its totals through a kill.
