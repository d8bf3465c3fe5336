# Throttle Residency Mailer

This HTTP service tells a lab which of its test hosts spend too long throttled. A manager describes each host model's throttle table, and each host uploads temperature logs under its own key. The service replays the logs through the table, and totals each host's throttled time for every day, week or month. When a total passes its budget, it mails the host's owner once.

This page is enough to use it. NOTES.md has the finer rules, and AGENTS.md is for whoever changes the code.

## Running it

Build the server and start it. With `SMTP=log`, it prints each mail instead of sending it.

    stet build
    JOIN_CODE=lab-join-code MAIL_FROM=throttle@example.com SMTP=log tmp/main

In another shell, this adds a host with a budget of ten minutes a day, and uploads a log for it.

```sh
post() { curl -s "127.0.0.1:8080$1" -H "Authorization: Bearer $TOKEN" --json "$2"; }
field() { sed "s/.*\"$1\":\"\([^\"]*\)\".*/\1/"; }

TOKEN=$(curl -s 127.0.0.1:8080/join \
  --json '{"name": "ann", "password": "a long password", "code": "lab-join-code"}' | field token)
MODEL=$(post /models '{"name": "Rack 2U", "states": [
  {"name": "warm", "enter_celsius": 70, "exit_celsius": 65, "throttled": false},
  {"name": "hot", "enter_celsius": 90, "exit_celsius": 80}]}' | field id)
RIG=$(post /hosts '{"name": "rig-7", "model_id": "'$MODEL'", "owner_email": "bo@example.com",
  "period": "day", "budget_seconds": 600, "max_gap_seconds": 900}' | field id)
KEY=$(post /hosts/$RIG/key '{}' | field key)

curl -s 127.0.0.1:8080/logs -H "Authorization: Bearer $KEY" --data-binary 'time,celsius
2027-01-04T09:00:00Z,85
2027-01-04T09:05:00Z,92.5
2027-01-04T09:10:00Z,84
2027-01-04T09:20:00Z,79
2027-01-04T09:30:00Z,93
2027-01-04T17:00:00Z,40
'
curl -s 127.0.0.1:8080/hosts/$RIG/periods/2027-01-04 -H "Authorization: Bearer $TOKEN"
curl -s '127.0.0.1:8080/fleet?day=2027-01-04' -H "Authorization: Bearer $TOKEN"
```

The last two replies show 900 seconds throttled out of 1,800 observed, since the silence after 09:30 counts for nothing. The fleet shows the host as `over`, and the server prints a mail to bo@example.com.

For production, `stet release` writes the server to out/. It takes these settings.

| Setting | Meaning |
|-|-|
| `JOIN_CODE` | The secret that a manager needs in order to join |
| `MAIL_FROM` | The address that mail comes from |
| `SMTP` | The mail relay's HOST:PORT, which has to offer TLS |
| `SMTP_LOGIN` | user:password@HOST, if the relay needs a login |
| `LOCAL_SMTP` | In place of `SMTP`, the HOST:PORT of a relay on this machine that has no TLS |
| `HOST`, `PORT`, `DATA` | Where it listens and keeps its data: 127.0.0.1, 8080 and data/ by default |
| `HOSTS` | The host names that it answers to |

## Routes

A host sends its key as a bearer token, and a manager sends the token from joining or logging in. A list comes as `{"items": […], "next": …}`, and takes `?limit=` and `?from=`, which is the last page's `next`.

| Route | What it does |
|-|-|
| `POST /join`, `/login`, `/logout` | Start or end a manager's session |
| `DELETE /me` | Deletes the manager and their fleet |
| `POST /models` | Adds a model, with 1 to 16 states in rising order of `enter_celsius` |
| `GET /models`, `GET` or `DELETE /models/:id` | List, show or delete models. One that a host has can't be deleted |
| `POST /hosts` | Adds a host, whose `period` is `day`, `week` or `month`. An optional `copy_email` gets a copy of each mail |
| `GET /hosts`, `GET` or `DELETE /hosts/:id` | List, show or delete hosts |
| `PATCH /hosts/:id` | Changes `name`, `owner_email`, `copy_email` or `budget_seconds`. A new budget applies from the current period on |
| `POST` or `DELETE /hosts/:id/key` | Replace or revoke the host's key, which is shown only once |
| `POST /logs` | Takes a log from the host whose key is sent: 201, or 200 if it already has that file |
| `GET /hosts/:id/logs`, `GET` or `DELETE /hosts/:id/logs/:log_id` | List, download or delete the files |
| `GET /hosts/:id/periods` | Lists the periods, latest first. One that passed its budget has an `alert`, whose `mail` is `waiting`, `sent`, `failed` or `unconfirmed` |
| `GET /hosts/:id/periods/:day` | Shows the period that has that day, with its five longest stretches |
| `POST /hosts/:id/periods/:day/retry-mail` | Tries a `failed` mail again |
| `GET /fleet?day=2027-01-04` | Ranks the hosts on that day: those `over` their budgets, then the `silent`, then those `within` |
| `GET /healthz` | Says whether the server is ready |

A log is a CSV file of up to 16 MiB, with the columns `time` (RFC 3339) and `celsius`, and at least two samples in rising order of time. It has to end in LF or CRLF, since a file that's still being written may end in half a number. Logs may overlap, and may arrive in any order.

**Give each host a `max_gap_seconds`** of two or three times its sampling interval. It's the longest time between two samples that counts, inside a log or between logs, and may be from 1 to 86,400. A longer time is a silence, which is neither throttled nor observed. If it's too short, real time is lost, and if it's too long, a host that's switched off while hot is charged for that. It can't be changed, so check `observed_seconds` after the first log. Without it, every interval inside a log counts, and so do up to five minutes between logs.

## Limits that you have to know

- Restoring a backup can mail an owner twice, because the server forgets the mails that it sent after the backup was made.
- An `unconfirmed` mail may never have arrived, and can't be sent again. Only the server's log says why a mail is `waiting`.
- A host's state carries over any silence. So a missing or late log, in which the host cooled down, can bring a false alarm, which uses up that period's mail.
- Without `max_gap_seconds`, a sparse log shuts out a later detailed one, since the first log to cover a time stands. Two samples a year apart can also bring a mail for each day between them.
- A host may keep 100,000 logs or 1 GiB of them, so delete old files. Their time stays counted.
- A host's `history_size` may reach 3,000,000, after which a log that adds to it gets 507 `history_full`. That takes about 26 years of hourly logs, 2 years of five-minute ones, or 5 weeks of a sensor that crosses a threshold every second. Deleting logs frees none of it, so add the machine again as a new host. Its totals then begin at zero, so its owner can be mailed again about the current period.
- Histories are kept in memory, and a full one takes 60 to 75 MB, besides its list of logs. Once three quarters of `STET_MEMORY`, or of the machine's memory, is in use, every upload gets 507.

## What's proved and what's tested

`stet prove --thorough` checks the proofs, and `stet test --thorough --scripts` runs the tests. The proofs take the libraries' word for what the store saves and what the relay answered. Those about totals start from a new server, so they say nothing of data that was edited by hand or saved by a faulty build.

**Totals.** It's proved that a host enters and leaves each state exactly at its thresholds, and that a log adds just its intervals that count and are new, and any new samples that stand alone. No time is in a history twice, and each saved total is exactly the history's throttled time in that period. While a host exists, no route or job can remove its samples or totals, or change its table, kind of period or `max_gap_seconds`. Reading a log, fitting it around earlier samples that stand alone, finding the worst stretches, adding up observed time and showing any figure are only tested, largely against plain models.

**Budgets.** It's proved that a new budget applies to the current period and all later ones, and that once a host has history, a period that's over keeps its budget. That a host gets the budget that its manager sent is only tested.

**Mail.** It's proved that a period that's over its budget has an alert, and that an alert is raised only for such a period, and only once. The relay is given a mail's last line only after the mail has been saved as `unconfirmed`, and has passed checks of its recipient and of its host's manager still existing. The mailer sets it back to `waiting` only if the relay didn't accept it. A copy is proved to be marked and checked in the same way, and to have the words that the owner got. It's only tested that those checks are themselves right, that the relay is given the very mail that was checked, and what a mail says. It's also only tested that a mail or a copy is sent at all, and at most once through crashes, a full disk and a failing relay.

**The fleet.** It's proved that the ranking has each of a manager's hosts once, and nobody else's, in the order that their own totals and budgets give. The paging and a row's fields are only tested.

**Access.** It's proved that only its own manager can change a model or a host, and that looking a host up reveals nothing of another manager's. That every route uses that lookup, and that a key can only upload logs until it's revoked or its manager leaves, are only tested.

**Checked as it runs.** Every change is checked against the limits on history, models and hosts, and the rule that only a host's manager, its key and the mailer change its logs, totals and alerts. A total has to fit in its period's observed time, and a `waiting` alert's manager has to have a mail queued. None of those is proved.

The scripts in test/ open data that earlier builds saved, and take the built server to its largest log, history and fleet. slow/quota.py fills a host's quota of files, and times the largest late logs.
