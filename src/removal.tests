import sim
import tasks
import server/scenarios {
  checkpoint, count_files_containing, set_disk_fault, set_peer, stored_rows, wait,
}
import ./scenes { Setup, add_rig, at, december, hot_log, log_text, monday, sign_up, with_server }

with scenarios

// These are the names that the tables are saved under.
const history_tables = ["logs", "segments", "periods", "alerts", "removed_hosts"]

test "a deleted host's key, history, files and waiting mail all go" {
  with_server(() => {
    rig = add_rig(sign_up("ann"))
    set_peer("smtp", :down)
    rig.upload(hot_log())

    // That makes more periods than one batch removes.
    for year in 1..=2 {
      start = at("00:00") - 24h * 365 * year
      rig.upload([(start, 20), (start + 24h * 365, 20)])
    }

    expect count_files_containing("time,celsius") == 3
    expect rig.manager.delete(rig.path).status() == 204
    expect rig.get("").status() == 404 and rig.try_upload(hot_log(december(8))).status() == 401

    since = checkpoint()
    set_peer("smtp", :ok)
    wait(30m, jumps: 10)
    expect since.outgoing_calls("MAIL").is_empty()
    expect history_tables.all(name => stored_rows(name).is_empty())
    expect count_files_containing("time,celsius") == 0
  })
}

test "a manager who leaves takes their fleet with them, and nobody else's" {
  with_server(() => {
    (anns, bos) = (add_rig(sign_up("ann")), add_rig(sign_up("bo")))
    for rig in [anns, bos] { rig.upload(hot_log()) }

    expect anns.manager.delete("/me").status() == 204
    wait(10s)
    expect ["models", "hosts", "logs", "segments", "periods", "alerts"].all(
      name => stored_rows(name).size == 1
    )
    expect bos.throttled(monday) == 15m
  })
}

// A slow disk leaves time for a request between any two changes. An upload, its mail and its copy
// all happen within the longest delay.
type Delay = Int where 0 <= it <= 60
type SyncTime = Int where 0 <= it <= 2

test "whatever a deletion races with, nothing of its host's is taken or mailed after its answer" (
  is_account: Bool,
  delay: Delay,
  sync_time: SyncTime,
) {
  set_time_limit(2m)
  with_server(() => {
    rig = add_rig(sign_up("ann"), Setup { copy_email: "lab@example.com" })
    logs = List.filled_by(4, n => log_text(hot_log(december(7 + n))))
    set_disk_fault(:slow(100ms * sync_time))

    // With delays in transit, a mail that left in time could be heard of after the answer.
    sim.set_max_delay(0s)
    (replies, answered) = simulate(
      only: [],
      () => tasks.all(
        () => logs[..3].map(log => (rig.host.post("/logs", log, :text).status(), checkpoint().at)),
        () => {
          _ = tasks.sleep(50ms * delay)
          expect rig.manager.delete(if is_account { "/me" } else { rig.path }).status() == 204
          since = checkpoint()
          late = tasks.map([logs[3], logs[0], "no log"], log => rig.host.post("/logs", log, :text))
          expect late.map(reply => reply.status()) == [401, 401, 401]
          since
        },
      ),
    )

    wait(1m)
    expect replies.all(
      ((status, replied_at)) => status == 401 or (status == 201 and replied_at <= answered.at)
    )
    expect answered.outgoing_calls("MAIL").is_empty()
  })
}
