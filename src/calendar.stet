// Budget periods, which follow the calendar in UTC. A period is known by its first day.
import time { Date }
import ./replay { Span }

pub type PeriodKind = day | week | month

// Returns the first day of the period that `date` is in.
pub fn PeriodKind.first_day(self, date: Date) -> Date {
  match self {
    :day => date
    :week => date.monday()
    :month => date.with_day(1)
  }
}

pub fn PeriodKind.span(self, first_day: Date) -> Span {
  days = match self {
    :day => 1
    :week => 7
    :month => time.days_in_month(first_day.year, first_day.month)
  }

  start = first_day.start_of_day()
  Span { start, end: start + 24h * days }
}

// Lists the periods that `span` has any time in.
pub fn PeriodKind.periods_in(self, span: Span) -> List<Date> {
  var periods = List<Date>(), start = span.start
  while start < span.end {
    first_day = @first_day(time.date(start))
    periods.push(first_day)
    start = @span(first_day).end
  }

  periods
}
