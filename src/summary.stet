// The words of the mail about an alert.
import time { Date, Timestamp }
import ./state { Alert, Host }
import ./throttle { Table }

pub data Summary { subject: Text, text: Text }

pub fn of(host: Host, states: Table, first_day: Date, alert: Alert) -> Summary {
  period = match host.period {
    :day => "{first_day}"
    :week => "the week of {first_day}"
    :month => "{first_day.year_month()}"
  }

  total = time.format_duration(alert.period.throttled)
  budget = time.format_duration(Duration.from_seconds(alert.period.budget_seconds))
  var text =
    "{host.name} has been throttled for {total} in {period} (UTC). Its budget is {budget}.\n"
  text.add("\nThe longest stretches so far:\n")
  for i, stretch in alert.worst {
    length = time.format_duration(stretch.span.length())
    state = throttle.state_name(states, stretch.level)
    text.add(
      "\n{i + 1}. {length}, from {Timestamp.of(stretch.span.start)} to {Timestamp.of(stretch.span.end)}\n"
    )
    text.add("   Hottest state: {state}. Peak: {stretch.peak_celsius} C.\n")
  }

  text.add("\nThis is the only mail about this host for this period.\n")
  Summary { subject: "{host.name} is over its throttle budget for {period}", text }
}
