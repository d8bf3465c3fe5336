import time { Date }
import server/scenarios { checkpoint, kill, move_clock, start, wait }
import ./scenes { Rig, add_hot_rig, sign_up, with_server }

with scenarios

// Thursday is the 7th.
fn january(day: Int) -> Date { Date { year: 2027, month: 1, day } }

fn set_clock_to_noon(day: Date) {
  move_clock(day.start_of_day() + 12h - Moment.from_ms(checkpoint().at))
}

fn set_budget(rig: Rig, seconds: Int) {
  expect rig.manager.patch(rig.path, "\{\"budget_seconds\":{seconds}}").status() == 200
}

fn send_log(rig: Rig, day: Date, celsius: Int) {
  rig.send([(day.start_of_day() + 9h, celsius), (day.start_of_day() + 9h + 15m, 60)])
}

// Sends a log with 900 s throttled. Returns the budget that its period gets, and how many mails
// it brings.
fn send_hot_log(rig: Rig, day: Date) -> (Int, Int) {
  since = checkpoint()
  send_log(rig, day, celsius: 95)
  wait(5s)
  (rig.get("/periods/{day}").int_at("budget_seconds"), since.outgoing_calls("MAIL").size)
}

test "a new budget isn't applied to yesterday, even if its log arrives afterward" {
  with_server(() => {
    set_clock_to_noon(january(7))
    (was, now, yesterday, today) =
      each((600, 7_200, (600, 1), (7_200, 0)), (7_200, 600, (7_200, 0), (600, 1)))
    rig = add_hot_rig(sign_up("ann"), gap: 900, budget: was)
    send_log(rig, january(5), celsius: 60)
    set_budget(rig, now)
    expect send_hot_log(rig, january(6)) == yesterday
    expect send_hot_log(rig, january(7)) == today
  })
}

test "a new budget applies to all of this week, and not to the last" {
  with_server(() => {
    set_clock_to_noon(january(7))
    rig = add_hot_rig(sign_up("ann"), gap: 900, period: "week")
    send_log(rig, january(5), celsius: 60)
    set_budget(rig, 7_200)
    expect rig.get("/periods/2027-01-04").int_at("budget_seconds") == 7_200
    expect send_hot_log(rig, january(3)) == (600, 1)
  })
}

test "a period has the budget that it ended with, or the first if it's older than its host" {
  with_server(() => {
    set_clock_to_noon(january(4))
    rig = add_hot_rig(sign_up("ann"), gap: 900, budget: 7_200)
    send_log(rig, january(4), celsius: 60)
    for (day, seconds) in [(5, 300), (5, 1_000), (7, 600)] {
      set_clock_to_noon(january(day))
      set_budget(rig, seconds)
    }

    kill()
    start([])
    fleet = rig.manager.get("/fleet?day=2027-01-06")
    expect fleet.text_at("items.0.status") == "silent"
    expect fleet.int_at("items.0.budget_seconds") == 1_000
    expect [3, 5, 6, 7].map(day => send_hot_log(rig, january(day)))
      == [(7_200, 0), (1_000, 0), (1_000, 0), (600, 1)]
  })
}

test "until a host has history, a new budget replaces all of its earlier ones" {
  with_server(() => {
    set_clock_to_noon(january(each(5, 7)))
    rig = add_hot_rig(sign_up("ann"), gap: 900, budget: 60)
    set_clock_to_noon(january(7))
    set_budget(rig, 7_200)
    expect send_hot_log(rig, Date { year: 2026, month: 12, day: 7 }) == (7_200, 0)
  })
}
