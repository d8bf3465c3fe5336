import server/scenarios { wait }
import ./scenes { add_rig, at, monday, sign_up, with_server }

with scenarios

test "an alert is raised when the total passes the budget, and stays as it is" {
  with_server(() => {
    rig = add_rig(sign_up("ann"))
    rig.upload([(at("00:00"), 95), (at("00:10"), 95)])
    expect not rig.period(monday).contains("alert")

    rig.upload([(at("00:10"), 95), (at("00:11"), 95)])
    raised_at = rig.period(monday).text_at("alert.raised_at")
    wait(1m)
    rig.upload([(at("00:11"), 95), (at("00:30"), 95)])
    expect rig.period(monday).text_at("alert.raised_at") == raised_at
  })
}

test "a total that only overshoots while a late log is being added raises nothing" {
  with_server(() => {
    rig = add_rig(sign_up("ann"))
    rig.upload([(at("00:00"), 20), (at("00:01"), 95)])
    rig.upload([(at("01:40"), 85), (at("01:49"), 85)])
    rig.upload([(at("00:50"), 95), (at("00:59"), 20)])
    expect rig.throttled(monday) == 9m and not rig.period(monday).contains("alert")
  })
}
