import server/scenarios { checkpoint, count_files_containing, set_peer, stored_rows, wait }
import ./scenes { add_rig, sign_up, with_server }

with scenarios

const history_tables = ["logs", "segments", "periods", "alerts", "removed_hosts"]

test "a deleted host's key, history, files and waiting mail all go" {
  with_server(() => {
    rig = add_rig(sign_up("ann"))
    set_peer("smtp", :down)
    _ = rig.upload([(0, 95), (20, 20)])

    // That makes more periods than one batch removes.
    for year in 1..=2 {
      _ = rig.upload([(-365 * 1440 * year, 20), (-365 * 1440 * (year - 1), 20)])
    }

    expect count_files_containing("time,celsius") == 3
    expect rig.manager.delete(rig.path).status() == 204
    expect rig.get("").status() == 404 and rig.upload([(30, 95), (50, 20)]).status() == 401

    since = checkpoint()
    set_peer("smtp", :ok)
    wait(30m, jumps: 10)
    expect since.outgoing_calls("MAIL").is_empty()
    expect history_tables.all(name => stored_rows(name).is_empty())
    expect count_files_containing("time,celsius") == 0
  })
}

test "a manager who leaves takes their fleet with them, and nobody else's" {
  with_server(() => {
    (anns, bos) = (add_rig(sign_up("ann")), add_rig(sign_up("bo")))
    for rig in [anns, bos] { _ = rig.upload([(0, 95), (20, 20)]) }

    expect anns.manager.delete("/me").status() == 204
    wait(10s)
    expect ["models", "hosts", "logs", "segments", "periods", "alerts"].all(
      name => stored_rows(name).size == 1
    )
    expect bos.throttled() == 20m
  })
}
