import ./fixtures { minute, samples }

// Returns why a log is refused an hour into 2027-02-01.
fn refusal(log: Str) -> Text {
  _ = read(log, minute(60)) catch e { return e.public_message() }
  "accepted"
}

// The same, for a log with one good sample and then this row.
fn refusal_of_row(row: Str) -> Text { refusal("time,celsius\n2027-02-01T00:00:00Z,20\n{row}\n") }

test "columns are found by name, and offsets are applied" {
  log = "\u{feff}celsius,fan,time\r\n85.0,on,2027-02-01T00:00:00Z\r\n\r\n -4,off,2027-02-01T02:05:00+02:00\n"
  expect read(log, minute(60)) == samples([(0, 85), (5, -4)])
}

test "a bad row is refused by its line" {
  for (row, reason) in [
    ("yesterday,20", "line 3: time must be like"),
    ("2027-02-01T00:01:00,20", "line 3: time must be like"),
    ("2027-02-01T00:00:00Z,20", "line 3: time must be later"),
    ("2027-01-31T23:59:59Z,20", "line 3: time must be later"),
    ("1969-12-31T23:59:59Z,20", "line 3: time is before 1970"),
    ("2027-02-01T01:10:00Z,20", "accepted"),
    ("2027-02-01T01:10:01Z,20", "line 3: time is in the future"),
    ("2027-02-01T00:01:00Z,NaN", "line 3: celsius must be"),
    ("2027-02-01T00:01:00Z,85000", "line 3: celsius must be"),
    ("2027-02-01T00:01:00Z,", "line 3: celsius must be"),
    ("2027-02-01T00:01:00Z", "line 3 isn't valid CSV"),
  ] {
    expect refusal_of_row(row).starts_with(reason)
  }
}

expect refusal("") == "the header has no time column"
expect refusal("time,kelvin\n") == "the header has no celsius column"
expect refusal_of_row("") == "a log needs at least two samples"
expect refusal("time,celsius\n2026-01-31T00:00:00Z,20\n2027-02-01T00:00:00Z,20\n") == "accepted"

expect refusal("time,celsius\n2026-01-31T00:00:00Z,20\n2027-02-01T00:00:01Z,20\n")
  == "a log may span at most 366 days"

test "no bytes make the reader panic" (bytes: List<u8>) {
  (header, ending) = (each("", "time,celsius\n"), each("", "\n"))
  _ = read(concat([header, bytes, ending]), minute(60)) catch _ {}
}
