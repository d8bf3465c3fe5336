// Budget periods, which follow the calendar in UTC. A period is known by its first day.
import time { Date }
import ./replay { Span }

pub type PeriodKind = day | week | month

pub spec fn PeriodKind.begins_on(self, date: Date) -> Bool {
  match self {
    :day => true
    :week => date.weekday() == 1
    :month => date.day == 1
  }
}

spec fn PeriodKind.days_from(self, first_day: Date) -> Int {
  match self {
    :day => 1
    :week => 7
    :month => time.days_in_month(first_day.year, first_day.month)
  }
}

const micros_a_day = 86_400_000_000

// Whether it's in the years 1970 to 9999.
fn is_on_calendar(moment: Moment) -> Bool {
  moment >= Moment.epoch() and moment.seconds() < 253_402_300_800
}

// Returns the first day of the period that `date` is in.
pub fn PeriodKind.first_day(self, date: Date) -> Date {
  claim if date.year >= 1 {
    @begins_on(result)
      and result.day_number() <= date.day_number() < result.day_number() + @days_from(result)
  }

  match self {
    :day => date
    :week => date.monday()
    :month => date.with_day(1)
  }
}

pub fn PeriodKind.span(self, first_day: Date) -> Span {
  claim result.start.micros() == first_day.day_number() * micros_a_day
  claim result.end.micros() == (first_day.day_number() + @days_from(first_day)) * micros_a_day

  days = match self {
    :day => 1
    :week => 7
    :month => time.days_in_month(first_day.year, first_day.month)
  }

  start = first_day.start_of_day()
  Span { start, end: start + 24h * days }
}

// Lists the periods that `span` has any time in.
pub fn PeriodKind.periods_in(self, span: Span) -> List<Date> {
  require is_on_calendar(span.start), is_on_calendar(span.end)

  // Each of them is listed once, and nothing else is.
  claim every day: Date {
    result.count_of(day) == if @has_time_in(day, span) { 1 } else { 0 }
  }

  var periods = List<Date>(), start = span.start
  while start < span.end {
    invariant start >= span.start
    invariant every day: Date {
      periods.count_of(day)
        == if @has_time_in(day, span) and @span(day).end <= start { 1 } else { 0 }
    }

    invariant start == span.start or every day: Date {
      not (@begins_on(day) and @span(day).start < start < @span(day).end)
    }

    first_day = @first_day(time.date(start))
    proof is_in_its_period(self, start)
    prove every day: Date {
      if @begins_on(day) and day != first_day {
        @span(day).end <= @span(first_day).start or @span(first_day).end <= @span(day).start
      }
    } by {
      periods_are_apart(self, day, first_day)
    }

    periods.push(first_day)
    start = @span(first_day).end
  }

  periods
}

pub spec fn PeriodKind.has_time_in(self, first_day: Date, span: Span) -> Bool {
  @begins_on(first_day)
    and max(@span(first_day).start, span.start) < min(@span(first_day).end, span.end)
}

// Every moment is in one period, and no moment is in two.
pub proof fn is_in_its_period(kind: PeriodKind, moment: Moment) {
  require is_on_calendar(moment)
  claim kind.begins_on(kind.first_day(time.date(moment)))
  claim kind.span(kind.first_day(time.date(moment))).start
    <= moment
    < kind.span(kind.first_day(time.date(moment))).end
}

pub proof fn periods_are_apart(kind: PeriodKind, a: Date, b: Date) {
  require kind.begins_on(a), kind.begins_on(b), a != b
  claim kind.span(a).end <= kind.span(b).start or kind.span(b).end <= kind.span(a).start

  time.epoch_day_is_monotonic(b, a)
}
