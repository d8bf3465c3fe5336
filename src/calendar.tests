import ./fixtures { minutes }

fn periods(kind: PeriodKind, start: Int, end: Int) -> Text {
  kind.periods_in(minutes(start, end)).map(first_day => "{first_day}").join(" ")
}

expect periods(:day, 0, 1440) == "2027-02-01"
expect periods(:day, -1, 1441) == "2027-01-31 2027-02-01 2027-02-02"
expect periods(:week, -1, 7 * 1440) == "2027-01-25 2027-02-01"
expect periods(:month, -1, 28 * 1440 + 1) == "2027-01-01 2027-02-01 2027-03-01"
expect periods(:month, 5, 5) == ""

type Minute = Int where -30_000_000 <= it <= 30_000_000
type Length = Int where 1 <= it <= 600_000

test "periods cover a span with no gap and no overlap" (
  kind: PeriodKind,
  start: Minute,
  length: Length,
) {
  span = minutes(start, start + length)
  spans = kind.periods_in(span).map(first_day => kind.span(first_day))
  expect spans[0].start <= span.start < spans[0].end
  expect spans[spans.size - 1].start < span.end <= spans[spans.size - 1].end
  for i in 1..spans.size { expect spans[i - 1].end == spans[i].start }
}
