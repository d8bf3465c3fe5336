// Tests that cover every route, including those that are added later.
import server/access_test { Customer }
import server/request_search
import server/scenarios { anonymous }
import server/two_worlds
import ./scenes { add_host, log_in, sign_up, with_server }

with scenarios

// If one of these tests can't make a request to a route work, send that route one here.
fn set_up_customer(name: Str) -> Customer {
  (manager, spare) = (sign_up(name), log_in(name))
  _ = add_host(manager)
  Customer { people: [manager], leavers: [(spare, spare.new_request("POST", "/logout", ""))] }
}

test "each route keeps managers apart" {
  set_time_limit(5m)
  access_test.run(with_server, set_up_customer)
}

test "no sequence of requests breaks a rule" (seed: request_search.Seed) {
  request_search.run(with_server, seed, set_up_customer)
}

test "nobody else can tell that Ann has a fleet" {
  two_worlds.run(with_server, worlds => {
    (ann, bo) = (sign_up("ann"), set_up_customer("bo").people[0])
    _ = worlds.secretly(owner: ann, outsiders: [bo, anonymous()], () => add_host(ann))
  })
}
