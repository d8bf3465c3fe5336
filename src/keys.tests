import server/scenarios { wait }
import ./scenes {
  Rig, Setup, add_rig, at, hot_log, hot_state, log_in, mails_sent, new_key, sign_up, with_server,
}

with scenarios

fn can_upload(rig: Rig) -> Bool {
  rig.try_upload([(at("00:00"), 50), (at("00:01"), 50)]).status() != 401
}

test "a key ends when it's replaced or revoked, or its manager leaves" {
  with_server(() => {
    ann = sign_up("ann")
    (rig, other) = (add_rig(ann), add_rig(ann))
    rekeyed = Rig { ..rig, host: new_key(ann, rig.path) }
    expect can_upload(rekeyed) and not can_upload(rig)

    expect ann.delete("{rig.path}/key").status() == 204
    expect can_upload(other) and not can_upload(rekeyed)

    expect ann.delete("/me").status() == 204
    expect not can_upload(other)
  })
}

test "logging out ends that session, but not another or a key that it made" {
  with_server(() => {
    (first, second) = (sign_up("ann"), log_in("ann"))
    rig = add_rig(second, Setup { states: [hot_state], max_gap_seconds: 900 })
    expect second.post("/logout", "").status() == 204
    expect second.get("/hosts").status() == 401 and first.get("/hosts").status() == 200
    expect mails_sent(() => rig.upload(hot_log())) == 1
  })
}

test "an old session needs the password to make a key" {
  with_server(() => {
    rig = add_rig(sign_up("ann"))
    wait(9m)
    expect rig.manager.post("{rig.path}/key", `{}`).status() == 201
    wait(2m)
    expect rig.manager.post("{rig.path}/key", `{}`).status() == 403
    expect rig.manager.post("{rig.path}/key", `{"password":"ann password"}`).status() == 201
  })
}
