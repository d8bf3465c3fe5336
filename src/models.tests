import server/scenarios { TestClient, kill, start }
import ./scenes { add_model, add_rig, hot_state, sign_up, with_server }

with scenarios

test "a model's table outlasts a crash" {
  with_server(() => {
    ann = sign_up("ann")
    id = add_model(ann).text_at("id")
    kill()
    start([])
    expect ann.get("/models").text_at("items.0.id") == id
    expect ann.get("/models/{id}").json_at("states.1")
      == `{"name":"hot","enter_celsius":90,"exit_celsius":80,"throttled":true}`
  })
}

test "a table that makes no sense is refused" {
  with_server(() => {
    ann = sign_up("ann")
    hot = `{"name":"hot","enter_celsius":90,"exit_celsius":80}`
    for states in [
      "",
      hot.replace("80", "90"),
      hot.replace("80", "91"),
      hot.replace("90", "90000"),
      "{hot},{hot}",
      "{hot},{hot.replace("90", "85")}",
    ] {
      expect ann.post("/models", "\{\"name\":\"rack\",\"states\":[{states}]}").status() == 400
    }

    expect ann.post("/models", "\{\"name\":\"rack\",\"states\":[{hot.replace("80", "90")}]}")
      .contains("exit_celsius must be below enter_celsius")
    expect ann.get("/models").int_at("items.size") == 0
  })
}

// Sends a table whose states have these enter and exit temperatures.
fn send_table(manager: TestClient, thresholds: [(Int, Int)]) -> scenarios.Reply {
  states = thresholds.map(
    ((enter, exit)) => "\{\"name\":\"s\",\"enter_celsius\":{enter},\"exit_celsius\":{exit}}"
  )
  manager.post("/models", "\{\"name\":\"rack\",\"states\":[{states.join(",")}]}")
}

fn expect_bad_exit(reply: scenarios.Reply, field: Str) {
  expect reply.status() == 400 and reply.text_at("field") == field
  expect reply.text_at("message") == "{field}: exit_celsius must be below enter_celsius"
}

test "a refused table says which state's exit isn't below its entry" {
  with_server(() => {
    expect_bad_exit(send_table(sign_up("ann"), [(70, 65), (90, 90), (95, 99)]), "states[1]")
  })
}

test "a table has up to 16 states, and is refused for its size or order before any exit" {
  with_server(() => {
    (ann, rising) = (sign_up("ann"), List.filled_by(17, i => (50 + i, 40)))
    expect send_table(ann, rising[..16]).status() == 201
    for reply in [send_table(ann, rising), send_table(ann, [(90, 90), (80, 70)])] {
      expect reply.status() == 400 and reply.text_at("field") == "states"
    }
  })
}

test "a model's name may have 100 characters, however many bytes those are" {
  with_server(() => {
    ann = sign_up("ann")
    [longest, too_long] = [100, 101].map(
      count => ann.post("/models", "\{\"name\":\"{"é".repeat(count)}\",\"states\":[{hot_state}]}")
    ) else panic("there are two")
    expect longest.status() == 201
    expect too_long.status() == 400 and too_long.text_at("field") == "name"
  })
}

// How far each state's exit is below its entry.
type Band = Int where -1 <= it <= 12
type Bands = List<Band> where 1 <= it.size <= 16

test "a table is taken if every exit is below its entry, or else the first that isn't is named" (
  bands: Bands,
) {
  with_server(() => {
    thresholds = List.filled_by(bands.size, i => (50 + i, 50 + i - bands[i]))
    reply = send_table(sign_up("ann"), thresholds)
    match bands.find_where(band => band <= 0) {
      some(first) => expect_bad_exit(reply, "states[{first}]")
      none => expect reply.status() == 201
    }
  })
}

test "a model can be deleted only if no host has it" {
  with_server(() => {
    ann = sign_up("ann")
    expect ann.delete("/models/{add_rig(ann).get("").text_at("model_id")}").status() == 409
    expect ann.delete("/models/{add_model(ann).text_at("id")}").status() == 204
    expect ann.get("/models").int_at("items.size") == 1
  })
}
