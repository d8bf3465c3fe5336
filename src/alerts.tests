import server/scenarios { checkpoint, wait }
import ./scenes { add_rig, sign_up, with_server }

with scenarios

test "an alert is raised when the total passes the budget, and stays as it is" {
  with_server(() => {
    rig = add_rig(sign_up("ann"))
    _ = rig.upload([(0, 95), (10, 95)])
    expect not rig.get("/periods/2027-02-01").contains("alert")

    _ = rig.upload([(10, 95), (11, 95)])
    raised_at = rig.get("/periods/2027-02-01").text_at("alert.raised_at")
    wait(1m)
    _ = rig.upload([(11, 95), (30, 95)])
    expect rig.get("/periods/2027-02-01").text_at("alert.raised_at") == raised_at
  })
}

test "a total that only overshoots while a late log is being added raises nothing" {
  with_server(() => {
    rig = add_rig(sign_up("ann"))
    _ = rig.upload([(0, 20), (1, 95)])
    _ = rig.upload([(100, 85), (109, 85)])
    _ = rig.upload([(50, 95), (59, 20)])
    expect rig.throttled() == 9m and not rig.get("/periods/2027-02-01").contains("alert")
  })
}

test "a new budget applies to the current period, and can't bring a second mail" {
  with_server(() => {
    rig = add_rig(sign_up("ann"))
    today = 28 * 1440
    _ = rig.upload([(0, 95), (5, 20), (today, 95), (today + 5, 20)])
    since = checkpoint()
    for budget in [60, 600, 0] {
      expect rig.manager.patch(rig.path, "\{\"budget_seconds\":{budget}}").status() == 200
      wait(10s)
      expect since.outgoing_calls("MAIL").size == 1
      expect rig.get("/periods/2027-03-01").int_at("budget_seconds") == budget
    }

    expect rig.get("/periods/2027-02-01").int_at("budget_seconds") == 600
    expect rig.manager.patch(rig.path, `{"period":"week"}`).status() == 400
  })
}
