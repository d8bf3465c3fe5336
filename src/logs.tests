import server/scenarios { anonymous, kill, start }
import ./scenes { add_rig, log_text, sign_up, with_server }

with scenarios

const hot_spell: List<(Int, Int)> = [(0, 95), (4, 50)]

test "a log is kept once, under its own host, and comes back as it was sent" {
  with_server(() => {
    ann = sign_up("ann")
    (rig, other) = (add_rig(ann), add_rig(ann))
    (first, second) = (rig.upload(hot_spell), rig.upload(hot_spell))
    expect first.status() == 201 and second.status() == 200 and first.body == second.body

    kill()
    start([])
    expect rig.get("/logs").json_at("items") == "[{first.body}]"
    expect rig.get("/logs/{first.text_at("id")}").body == log_text(hot_spell)
    expect other.get("/logs").int_at("items.size") == 0
    expect other.get("/logs/{first.text_at("id")}").status() == 404
    expect other.upload(hot_spell).status() == 201
  })
}

test "a bad log is refused, and isn't kept" {
  with_server(() => {
    rig = add_rig(sign_up("ann"))
    reply = rig.upload([(0, 95), (4, 50), (3, 50)])
    expect reply.status() == 400 and reply.contains("line 4: time must be later")
    expect rig.get("/logs").int_at("items.size") == 0
  })
}

test "only a host's key uploads, and it does nothing else" {
  with_server(() => {
    rig = add_rig(sign_up("ann"))
    for client in [anonymous(), rig.manager] {
      expect client.post("/logs", log_text(hot_spell), :text).status() == 401
    }

    expect rig.host.get(rig.path).status() == 401
    expect rig.host.post("{rig.path}/key", `{}`).status() == 401
  })
}
