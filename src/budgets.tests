import server/scenarios { checkpoint, kill, move_clock, start, wait }
import ./calendar { PeriodKind }
import ./scenes {
  Readings, Rig, Setup, add_rig, at, december, hot_log, hot_state, log_in, mails_sent, monday,
  sign_up, with_server,
}

with scenarios

// Thursday is the 7th.
fn january(day: Int) -> Date { Date { year: 2027, month: 1, day } }

fn set_clock_to_noon(day: Date) {
  move_clock(day.start_of_day() + 12h - Moment.from_ms(checkpoint().at))
}

fn set_budget(rig: Rig, seconds: Int) {
  expect rig.manager.patch(rig.path, "\{\"budget_seconds\":{seconds}}").status() == 200
}

fn cool_log(day: Date) -> Readings { [(at("09:00", day), 60), (at("09:15", day), 60)] }

// Uploads a hot log, and returns the budget that its period gets and how many mails it brings.
fn budget_and_mails(rig: Rig, day: Date) -> (Int, Int) {
  mails = mails_sent(() => rig.upload(hot_log(day)))
  (rig.period(day).int_at("budget_seconds"), mails)
}

test "a new budget applies to the current period, and can't bring a second mail" {
  with_server(() => {
    rig = add_rig(sign_up("ann"))
    today = Date { year: 2027, month: 3, day: 1 }
    rig.upload([
      (at("00:00"), 95),
      (at("00:05"), 20),
      (at("00:00", today), 95),
      (at("00:05", today), 20),
    ])
    since = checkpoint()
    for budget in [60, 600, 0] {
      set_budget(rig, budget)
      wait(10s)
      expect since.outgoing_calls("MAIL").size == 1
      expect rig.period(today).int_at("budget_seconds") == budget
    }

    expect rig.period(monday).int_at("budget_seconds") == 600
    expect rig.manager.patch(rig.path, `{"period":"week"}`).status() == 400
  })
}

test "a new budget isn't applied to yesterday, even if its log arrives afterward" {
  with_server(() => {
    set_clock_to_noon(january(7))
    (was, now, yesterday, today) =
      each((600, 7_200, (600, 1), (7_200, 0)), (7_200, 600, (7_200, 0), (600, 1)))
    rig = add_rig(sign_up("ann"), Setup { max_gap_seconds: 900, budget_seconds: was })
    rig.upload(cool_log(january(5)))
    set_budget(rig, now)
    expect budget_and_mails(rig, january(6)) == yesterday
    expect budget_and_mails(rig, january(7)) == today
  })
}

test "a new budget applies to all of this week, and not to the last" {
  with_server(() => {
    set_clock_to_noon(january(7))
    rig = add_rig(sign_up("ann"), Setup { max_gap_seconds: 900, period: "week" })
    rig.upload(cool_log(january(5)))
    set_budget(rig, 7_200)
    expect rig.period(january(4)).int_at("budget_seconds") == 7_200
    expect budget_and_mails(rig, january(3)) == (600, 1)
  })
}

test "a period has the budget that it ended with, or the first if it's older than its host" {
  with_server(() => {
    set_clock_to_noon(january(4))
    rig = add_rig(sign_up("ann"), Setup { max_gap_seconds: 900, budget_seconds: 7_200 })
    rig.upload(cool_log(january(4)))
    for (day, seconds) in [(5, 300), (5, 1_000), (7, 600)] {
      set_clock_to_noon(january(day))
      set_budget(rig, seconds)
    }

    kill()
    start([])
    fleet = rig.manager.get("/fleet?day=2027-01-06")
    expect fleet.text_at("items.0.status") == "silent"
    expect fleet.int_at("items.0.budget_seconds") == 1_000
    expect [3, 5, 6, 7].map(day => budget_and_mails(rig, january(day)))
      == [(7_200, 0), (1_000, 0), (1_000, 0), (600, 1)]
  })
}

test "until a host has history, a new budget replaces all of its earlier ones" {
  with_server(() => {
    set_clock_to_noon(january(each(5, 7)))
    rig = add_rig(sign_up("ann"), Setup { max_gap_seconds: 900, budget_seconds: 60 })
    set_clock_to_noon(january(7))
    set_budget(rig, 7_200)
    expect budget_and_mails(rig, december(7)) == (7_200, 0)
  })
}

test "lone samples are history too, so a new budget doesn't replace the earlier ones" {
  with_server(() => {
    set_clock_to_noon(january(7))
    rig = add_rig(sign_up("ann"), Setup { states: [hot_state], max_gap_seconds: 900 })
    rig.upload([(at("09:00", december(6)), 60), (at("12:00", december(6)), 60)])
    expect rig.get("/periods").int_at("items.size") == 0 and rig.history_size() == 22
    set_budget(rig, 7_200)
    expect budget_and_mails(rig, december(7)) == (600, 1)
  })
}

test "a new budget applies at once even if the clock has been set back" {
  with_server(() => {
    set_clock_to_noon(january(9))
    rig = add_rig(sign_up("ann"), Setup { max_gap_seconds: 900 })
    rig.upload(cool_log(january(5)))
    set_budget(rig, 300)
    set_clock_to_noon(january(7))
    set_budget(rig, 7_200)
    expect [6, 7].map(day => budget_and_mails(rig, january(day))) == [(600, 1), (7_200, 0)]
  })
}

// A host is added five days before a month begins, and each of these steps comes some days later.
type Days = Int where 0 <= it <= 9
type Budget = Int where 0 <= it <= 3  // in units of ten minutes
type Action = set(Budget) | rename | send(days_ago: Days)
data Step { days_later: Days, action: Action }

// Returns the last budget that was set before the period's end, or else the first.
fn plain_budget(settings: [(Moment, Int)], period_end: Moment) -> Int {
  (settings.last_where(((set_at, _)) => set_at < period_end) else settings[0]).1
}

test "however budgets change and logs arrive, each period has the budget that it ended with" (
  kind: PeriodKind,
  steps: [Step; 6],
) {
  set_time_limit(2m)
  with_server(() => {
    var today = december(27)
    set_clock_to_noon(today)
    var rig = add_rig(sign_up("ann"), Setup { max_gap_seconds: 900, period: kind.name })
    var settings: List<(Moment, Int)> = [(today.start_of_day(), 600)], logged = List<Date>()
    var days = List<Date>()
    for Step { days_later, action } in steps {
      today = time.date(today.start_of_day() + 24h * days_later)
      set_clock_to_noon(today)
      rig.manager = log_in("ann")
      match action {
        :set(budget) => {
          set_budget(rig, 600 * budget)
          if logged.is_empty() { settings.clear() }
          settings.push((today.start_of_day(), 600 * budget))
        }
        :rename => expect rig.manager.patch(rig.path, `{"name":"renamed"}`).status() == 200
        :send(days_ago) => {
          day = time.date(today.start_of_day() - 24h * days_ago)
          if not logged.has(day) { rig.upload(hot_log(day)) }
          logged.push(day)
        }
      }

      for offset in [-24h, 0s, 24h] { days.push_unique(time.date(today.start_of_day() + offset)) }
    }

    for day in days + logged {
      row = rig.manager.get("/fleet?day={day}")
      end = time.parse(row.text_at("items.0.end")) else panic("that's a time")
      expect row.int_at("items.0.budget_seconds") == plain_budget(settings, end)
    }
  })
}
