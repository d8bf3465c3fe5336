import server/scenarios
import ./scenes { add_host, add_model, host_json, sign_up, with_server }

with scenarios

test "hosts are listed a page at a time" {
  with_server(() => {
    ann = sign_up("ann")
    (first, second) = (add_host(ann), add_host(ann, "week"))
    page = ann.get("/hosts?limit=1")
    expect page.json_at("items") == "[{first.body}]"
    expect ann.get("/hosts?from={page.text_at("next")}").json_at("items") == "[{second.body}]"
    expect ann.get("/hosts/{second.text_at("id")}").text_at("period") == "week"
  })
}

test "a host needs its manager's model, an address, a known period and a budget" {
  with_server(() => {
    (ann, bo) = (sign_up("ann"), sign_up("bo"))
    host = host_json("ann", add_model(ann).text_at("id"))
    expect bo.post("/hosts", host).status() == 400
    for (good, bad) in [
      ("@", " at "),
      (".com", `.com\r\nBcc: a@b.c`),
      ("day", "year"),
      (" rig", `\nrig`),
      (":600", ":-1"),
    ] {
      expect ann.post("/hosts", host.replace(good, bad)).status() == 400
    }

    expect ann.post("/hosts", host).status() == 201
  })
}
