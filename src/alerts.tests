import server/scenarios { checkpoint, wait }
import ./scenes { add_rig, at, monday, sign_up, with_server }

with scenarios

test "an alert is raised when the total passes the budget, and stays as it is" {
  with_server(() => {
    rig = add_rig(sign_up("ann"))
    rig.upload([(at("00:00"), 95), (at("00:10"), 95)])
    expect not rig.period(monday).contains("alert")

    rig.upload([(at("00:10"), 95), (at("00:11"), 95)])
    raised_at = rig.period(monday).text_at("alert.raised_at")
    wait(1m)
    rig.upload([(at("00:11"), 95), (at("00:30"), 95)])
    expect rig.period(monday).text_at("alert.raised_at") == raised_at
  })
}

test "a total that only overshoots while a late log is being added raises nothing" {
  with_server(() => {
    rig = add_rig(sign_up("ann"))
    rig.upload([(at("00:00"), 20), (at("00:01"), 95)])
    rig.upload([(at("01:40"), 85), (at("01:49"), 85)])
    rig.upload([(at("00:50"), 95), (at("00:59"), 20)])
    expect rig.throttled(monday) == 9m and not rig.period(monday).contains("alert")
  })
}

test "a new budget applies to the current period, and can't bring a second mail" {
  with_server(() => {
    rig = add_rig(sign_up("ann"))
    today = Date { year: 2027, month: 3, day: 1 }
    rig.upload([
      (at("00:00"), 95),
      (at("00:05"), 20),
      (at("00:00", today), 95),
      (at("00:05", today), 20),
    ])
    since = checkpoint()
    for budget in [60, 600, 0] {
      expect rig.manager.patch(rig.path, "\{\"budget_seconds\":{budget}}").status() == 200
      wait(10s)
      expect since.outgoing_calls("MAIL").size == 1
      expect rig.period(today).int_at("budget_seconds") == budget
    }

    expect rig.period(monday).int_at("budget_seconds") == 600
    expect rig.manager.patch(rig.path, `{"period":"week"}`).status() == 400
  })
}
