// Tests that cover every route, including those that are added later.
import server/access_test { Customer }
import server/request_search
import server/scenarios { anonymous, set_peer, wait }
import server/two_worlds
import ./scenes { Setup, add_model, add_rig, hot_log, log_in, monday, sign_up, with_server }

with scenarios

// These tests notice a leak by its text, so no two managers' hosts have the same name or owner.
fn setup_for(name: Str) -> Setup {
  Setup { name: "{name} rig", owner_email: "{name}@example.com" }
}

// If one of these tests can't make a request to a route work, send that route one here.
fn set_up_customer(name: Str) -> Customer {
  (manager, spare) = (sign_up(name), log_in(name))
  _ = add_model(manager)  // No host has this one, so it can be deleted.
  rig = add_rig(manager, setup_for(name))

  // The relay refuses the mail both times, which leaves one that can still be tried again.
  set_peer("smtp", :status(550))
  rig.upload(hot_log())
  wait(1s)
  _ = rig.retry_mail(monday)
  wait(1s)
  set_peer("smtp", :ok)
  _ = rig.get("/logs")
  _ = rig.period(monday)
  Customer {
    people: [manager, rig.host],
    leavers: [(spare, spare.new_request("POST", "/logout", ""))],
  }
}

test "each route keeps managers apart" {
  set_time_limit(5m)
  access_test.run(with_server, set_up_customer)
}

test "no sequence of requests breaks a rule" (seed: request_search.Seed) {
  request_search.run(with_server, seed, set_up_customer)
}

test "nobody else can tell that Ann has a fleet" {
  two_worlds.run(with_server, worlds => {
    (ann, bo) = (sign_up("ann"), sign_up("bo"))
    rig = add_rig(bo, setup_for("bo"))
    _ = bo.delete("{rig.path}/logs/{rig.try_upload(hot_log()).text_at("id")}")
    _ = bo.delete("/models/{add_model(bo).text_at("id")}")
    anns_host = worlds.secretly(owner: ann, outsiders: [bo, rig.host, anonymous()], () => {
      anns = add_rig(ann, setup_for("ann"))
      anns.upload(hot_log())
      anns.get("")
    })

    // The test wouldn't guess the day that her host passed its budget.
    period = "/hosts/{anns_host.text_at("id")}/periods/{monday}"
    _ = bo.get(period)
    _ = bo.post("{period}/retry-mail", "")
  })
}
